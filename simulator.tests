import random
import runtime
import sim
import tasks
import ./tests/support/plain
import ./tests/support/printing { print }
import ./tests/support/samples
import ./thermal { Printer }

with Mechanism = Simulator.new()

fn switch_on(dots: Int) {
  _ = Mechanism.battery()
  Mechanism.latch(Row.black().leftmost(dots))
  Mechanism.heaters_on()
}

test "the paper records each dot's heat" {
  for (dots, micros) in [(2, 300), (1, 200)] {
    switch_on(dots)
    expect Mechanism.wait(micros) == :elapsed
    Mechanism.heaters_off()
  }

  Mechanism.idle(10_000)
  expect Mechanism.step() == :moved
  [line] = Mechanism.tear_off() else panic("one step feeds one line")
  expect line.heat[..3] == [500, 300, 0] and line.fed_at == 10_596
  expect Mechanism.paper.is_empty() and Mechanism.under_head.sum() == 0
}

test "an alarm wakes a wait, and other events don't" {
  Mechanism.schedule(700, :raise(:lid_open))
  Mechanism.schedule(100, :battery(7000))
  expect Mechanism.wait(1000) == :woken(700)
  expect Mechanism.wait(1000) == :woken(0)
  expect Mechanism.alarm() == :lid_open and Mechanism.battery() == 7000
}

test "a jam fails one step" {
  Mechanism.apply(:jam)
  expect Mechanism.step() == :faulted
  expect Mechanism.alarm() == :motor_fault and Mechanism.paper.is_empty()
}

test "the head warms with use, and cools toward the room" {
  switch_on(50)
  _ = Mechanism.wait(1_000_000)
  Mechanism.heaters_off()
  expect Mechanism.temperature() == 33
  Mechanism.idle(120_000_000)
  expect Mechanism.temperature() == 25
}

test "the largest load that the battery can bear is allowed" {
  Mechanism.apply(:battery(6400))
  switch_on(11)
  expect Mechanism.most_dots_at_once == 11
}

test "the driver's times give cold dots their energy, at the simulated head's voltage" (seed: u64) {
  var rng = random.new(seed)
  profile = samples.each_profile(edit rng)
  millivolts = samples.charged(edit rng, profile)
  celsius = samples.between(edit rng, -40, profile.head.pause_celsius - 1)
  var simulator = Simulator.new(profile), printer = Printer.new(profile), spaced = Row.white()
  simulator.apply(:battery(millivolts))
  simulator.apply(:temperature(celsius))
  for at in 0..=rng.below(min(plain.dot_limit(profile, millivolts), 192)) { spaced.set(2 * at) }
  printer.push(spaced)
  expect print(edit printer, edit simulator) == :finished
  expect simulator.bursts == 1

  // The driver rounds the voltage down to a millivolt, and the time up to a microsecond.
  (volts, ohms) = (simulator.loaded_volts(millivolts), F64(profile.head.ohms))
  microjoules = F64(profile.head.microjoules) * (1.0 - F64(celsius - 25) / 100.0)
  micros = F64(simulator.paper[0].heat[0])
  expect volts.powi(2) / ohms * micros >= microjoules - 1e-9
  expect (volts - 0.001).powi(2) / ohms * (micros - 1.0) < microjoules
}

// The panic that heating some dots for 100 µs ends in, if an event comes after `delay`.
fn complaint(delay: Micros, event: Event, dots: Int) -> Text {
  sim.allow_panics(1)
  tasks.isolated(() => {
    var simulator = Simulator.new()
    simulator.schedule(delay, event)
    with Mechanism = edit simulator { switch_on(dots) }
    simulator.idle(100)
  }) catch _ {
    return (runtime.last_stop() else panic("it was stopped")).message
  }

  ""
}

test complaint {
  0, :raise(:paper_missing), 1 => "the heaters were switched on during an alarm"
  60, :raise(:motor_fault), 1  => "the heaters were on during an alarm"
  0, :battery(6400), 12        => "a burst browned the terminal out"
  0, :battery(8400), 90        => "a burst drew too much current"
}

type Mistake = reuse_measurement | latch_while_heating | step_while_heating | step_during_alarm

// The panic that a driver's mistake ends in, once it has switched the heaters on.
fn complaint_about(mistake: Mistake) -> Text {
  sim.allow_panics(1)
  tasks.isolated(() => {
    var simulator = Simulator.new()
    with Mechanism = edit simulator { switch_on(1) }
    if mistake is :step_during_alarm { simulator.apply(:raise(:lid_open)) }
    with Mechanism = edit simulator {
      match mistake {
        :reuse_measurement => {
          Mechanism.heaters_off()
          Mechanism.heaters_on()
        }
        :latch_while_heating => Mechanism.latch(Row.white())
        :step_while_heating => _ = Mechanism.step()
        :step_during_alarm => {
          Mechanism.heaters_off()
          _ = Mechanism.step()
        }
      }
    }
  }) catch _ {
    return (runtime.last_stop() else panic("it was stopped")).message
  }

  ""
}

test complaint_about {
  :reuse_measurement   => "a burst began without measuring the battery"
  :latch_while_heating => "a row was latched with the heaters on"
  :step_while_heating  => "the paper moved with the heaters on"
  :step_during_alarm   => "the motor was stepped during an alarm"
}

fn feed(intervals: [Int]) -> Simulator {
  var simulator = Simulator.new()
  for micros in [0] + intervals {
    simulator.idle(micros)
    _ = with Mechanism = edit simulator { Mechanism.step() }
  }

  simulator
}

test "slowing down by more than the ramp allows is counted" {
  expect feed([6250, 4491, 3687, 4491, 6250]).hard_stops == 0
  expect feed([6250, 4491, 3687, 6250]).hard_stops == 1
}

test "releasing the motor above its starting speed is counted" {
  (intervals, hard_stops) = each((List.filled(2, 6250), 0), ([6250, 6249], 1))
  var simulator = feed(intervals)
  with Mechanism = edit simulator { Mechanism.release_motor() }
  expect simulator.hard_stops == hard_stops
}

test "speeding up by more than the ramp allows stalls the motor" {
  sim.allow_panics(2)
  expect tasks.isolated(() => feed([6249]).clock) fails _
  expect tasks.isolated(() => feed([6250, 4480]).clock) fails _
}

test "a run of steps gets one microsecond of rounding, and not one for each step" {
  expect feed([6250, 4490, 3686, 3201, 2868, 2621, 2429]).paper.size == 8

  // The motor could reach 2,428 from 2,620, but this run has already had its microsecond.
  sim.allow_panics(1)
  expect tasks.isolated(() => feed([6250, 4490, 3686, 3201, 2868, 2621, 2428]).clock) fails _
  expect runtime.last_stop()?.message == "the motor stalled"
}

test "releasing the motor doesn't let the paper pass its starting speed" {
  (micros, stalls) = each((0, true), (6249, true), (6250, false))
  sim.allow_panics(1)
  has_moved = tasks.isolated(() => {
    var simulator = feed([6250, 4491])
    with Mechanism = edit simulator { Mechanism.release_motor() }
    simulator.idle(micros)
    (with Mechanism = edit simulator { Mechanism.step() }) == :moved
  }) catch _ {
    false
  }

  expect has_moved == not stalls
}
