// A simulated head, motor and battery, on a clock of their own. It records the heat that each dot
// of the paper gets, and panics if a driver does something that would harm a real printer.

pub module

import ./mechanism { Alarm, Mechanism }
import ./profile { Celsius, Micros, Millivolts, Profile }
import ./row { Row, dots_per_row }
import ./simulator/stepper { Stepper }

// 384 bits at 8 MHz.
internal const latch_micros = 48

const room_celsius = 25.0
const head_joules_per_degree = 1.5
const head_cooling_micros = 20_000_000.0

pub type Event =
  | raise(Alarm)
  | clear(Alarm)
  | battery(Millivolts)
  | temperature(Celsius)
  // The next step doesn't move the paper, and raises a motor fault.
  | jam

// One row of the paper: how long each dot was heated, and when the motor moved it on.
pub data Line { heat: [Micros; dots_per_row], fed_at: Micros }

data Scheduled { at: Micros, event: Event }

pub type Simulator {
  profile: Profile,
  pub readonly clock: Micros = 0,
  // The soonest is last.
  scheduled: List<Scheduled> = [],
  alarms: List<Alarm> = [],
  millivolts: Millivolts = 7400,
  // What the driver was told, if it has asked since its last burst.
  measured: Millivolts? = none,
  celsius: F64 = room_celsius,
  latched: Row = Row.white(),
  pub readonly is_heating: Bool = false,
  // The heat that the row under the head has had so far.
  pub readonly under_head: [Micros; dots_per_row] = [0; dots_per_row],
  pub readonly paper: List<Line> = [],
  pub readonly bursts: Size = 0,
  pub readonly most_dots_at_once: Size = 0,
  stepper: Stepper,
  pub readonly is_motor_powered: Bool = false,
  // How often the paper slowed down or stopped faster than the motor's ramp, which can smear a row.
  pub readonly hard_stops: Size = 0,
}

// A printer at 25 °C, with paper, a closed lid and a battery at 7.4 V.
pub fn Simulator.new(profile: Profile = Profile {}) -> Simulator {
  Simulator { profile, stepper: Stepper.new(profile.motor) }
}

pub fn Simulator.apply(edit self, event: Event) {
  match event {
    :raise(alarm) => _ = @alarms.push_unique(alarm)
    :clear(alarm) => @alarms.retain(other => other != alarm)
    :battery(millivolts) => @millivolts = millivolts
    :temperature(celsius) => @celsius = F64(celsius)
    :jam => @stepper.jam()
  }
}

// Has an event happen after this much more time, even if that's in the middle of a burst.
pub fn Simulator.schedule(edit self, delay: Micros, event: Event) {
  at = @clock + delay
  @scheduled.insert(@scheduled.partition_point(other => other.at > at), Scheduled { at, event })
  @apply_due_events()
}

// Lets time pass, as it does while the application is doing something else.
pub fn Simulator.idle(edit self, micros: Micros) {
  end = @clock + micros
  while @clock < end { @run_toward(end) }
}

// Removes and returns the paper that has been fed so far.
pub fn Simulator.tear_off(edit self) -> List<Line> { replace(edit @paper, []) }

// Runs until `end` or the next event, whichever is first.
fn Simulator.run_toward(edit self, end: Micros) {
  until = min(end, @scheduled.last()?.at else end)
  micros = until - @clock
  @celsius += (room_celsius - @celsius) * (1.0 - (-F64(micros) / head_cooling_micros).exp())
  if @is_heating { @heat(micros) }
  @clock = until
  @apply_due_events()
}

fn Simulator.apply_due_events(edit self) {
  while @scheduled.last() is some(next) and next.at <= @clock {
    @apply(next.event)
    _ = @scheduled.pop()
  }
}

fn Simulator.heat(edit self, micros: Micros) {
  if not @alarms.is_empty() { panic("the heaters were on during an alarm") }
  for dot in 0..dots_per_row {
    if @latched.has(dot) { @under_head[dot] += micros }
  }

  volts = @loaded_volts(@millivolts)
  watts = F64(@latched.count()) * volts * volts / F64(@profile.head.ohms)
  @celsius += watts * F64(micros) / 1e6 / head_joules_per_degree
}

// The voltage that's left when the latched dots and the rest of the terminal draw on the battery.
fn Simulator.loaded_volts(self, millivolts: Millivolts) -> F64 {
  pack_ohms = F64(@profile.battery.milliohms) / 1000.0
  head_ohms = F64(@profile.head.ohms)
  volts = (F64(millivolts) - F64(@profile.battery.reserved_milliamps) * pack_ohms) / 1000.0
  volts * head_ohms / (head_ohms + F64(@latched.count()) * pack_ohms)
}

fn Simulator.check_load(self) {
  volts = @loaded_volts(@measured else panic("a burst began without measuring the battery"))
  heater_milliamps = F64(@latched.count()) * volts * 1000.0 / F64(@profile.head.ohms)
  battery = @profile.battery
  if volts * 1000.0 < F64(battery.floor_millivolts) { panic("a burst browned the terminal out") }
  if heater_milliamps + F64(battery.reserved_milliamps) > F64(battery.max_milliamps) {
    panic("a burst drew too much current")
  }
}

pub Simulator is Mechanism {
  fn now(self) -> Micros { @clock }

  fn battery(edit self) -> Millivolts {
    @measured = @millivolts
    @millivolts
  }

  fn temperature(self) -> Celsius { @celsius.round().to_int_clamped(-273, 1000) }

  fn alarm(self) -> Alarm? { @alarms.first() }

  fn latch(edit self, dots: Row) {
    if @is_heating { panic("a row was latched with the heaters on") }
    @idle(latch_micros)
    @latched = dots
  }

  fn heaters_on(edit self) {
    if not @alarms.is_empty() { panic("the heaters were switched on during an alarm") }
    @check_load()
    @measured = none
    @is_heating = true
    @bursts += 1
    @most_dots_at_once = max(@most_dots_at_once, @latched.count())
  }

  fn heaters_off(edit self) { @is_heating = false }

  fn wait(edit self, micros: Micros) -> Mechanism.wait {
    start = @clock
    while @clock < start + micros {
      if not @alarms.is_empty() { return :woken(@clock - start) }
      @run_toward(start + micros)
    }

    :elapsed
  }

  fn step(edit self) -> Mechanism.step {
    if @is_heating { panic("the paper moved with the heaters on") }
    if not @alarms.is_empty() { panic("the motor was stepped during an alarm") }
    if @stepper.would_stall(@clock) { panic("the motor stalled") }
    if @stepper.would_brake_hard(@clock) { @hard_stops += 1 }

    @is_motor_powered = true
    if not @stepper.step(@clock) {
      @apply(:raise(:motor_fault))
      return :faulted
    }

    @paper.push(Line { heat: replace(edit @under_head, [0; dots_per_row]), fed_at: @clock })
    :moved
  }

  fn release_motor(edit self) {
    if @stepper.is_too_fast_to_stop() { @hard_stops += 1 }
    @stepper.release()
    @is_motor_powered = false
  }
}
