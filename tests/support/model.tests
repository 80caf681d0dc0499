// Watches a Printer advance, and compares each pause and each burst with the plain rules. The
// simulator itself panics on a brownout, a stall, or heat during an alarm.
import ../../mechanism { Mechanism }
import ../../profile { Micros, Millivolts }
import ../../simulator { Simulator }
import ../../thermal { Pause, Printer, Profile, Row, Status }
import ./plain

// Follows each dot of the row under the head through its bursts.
pub type Model {
  profile: Profile,
  // When each row first began.
  pub readonly began: List<Int> = [],
  // The time that each dot of each row has had.
  pub readonly heat: List<List<Int>> = [],
  is_resting: Bool = false,
  // The rest are for the row under the head. These two are from when it was begun or last resumed.
  now: Int = 0,
  celsius: Int = 0,
  batch_size: Int = 0,
  pulses: List<List<plain.Pulse>> = [],
  finished: Row = Row.white(),
}

pub fn Model.new(profile: Profile) -> Model { Model { profile } }

// The same for loose rows, which no pause adds to or drops.
pub fn Model.advance(
  edit self,
  edit printer: Printer,
  edit simulator: Simulator,
  rows: [Row],
) -> Status {
  status = @check_row(edit printer, edit simulator, rows)
  expect printer.rows_left() + simulator.paper.size == rows.size
  status
}

// Has the printer advance once, and checks that it pauses when it has to, and for a real reason.
// `rows` are all that have been pushed so far.
pub fn Model.check_row(
  edit self,
  edit printer: Printer,
  edit simulator: Simulator,
  rows: [Row],
) -> Status {
  (printed, bursts) = (simulator.paper.size, simulator.bursts)
  was_idle = printed == rows.size and not simulator.is_motor_powered
  due = with Mechanism = edit simulator { @before_advance(rows, printed) }
  var recorder = Recorder {}
  status = with Mechanism = edit simulator {
    with Mechanism = edit recorder { printer.advance() }
  }

  for burst in recorder.bursts { @check_burst(rows, printed, burst) }
  if simulator.paper.size > printed { expect @finished == rows[printed] }
  if due is some(reason) {
    expect status == :paused(reason) and simulator.bursts == bursts
  } else if status is :paused(reason) {
    // Something went wrong partway through the row. The head's temperature can wait for the next.
    with Mechanism = edit simulator {
      expect if reason is :battery_low {
        plain.dot_limit(@profile, Mechanism.battery()) == 0 and Mechanism.alarm() is none
      } else {
        Mechanism.alarm()?.name == reason.name
      }
    }
  }

  if not was_idle and status is not :printing {
    celsius = with Mechanism = edit simulator { Mechanism.temperature() }
    if celsius >= @profile.head.pause_celsius { @is_resting = true }
  }

  expect not simulator.is_heating and simulator.is_motor_powered == (status is :printing)
  expect (status is :finished) == (simulator.paper.size == rows.size)
  expect simulator.paper.size
    == if status is :paused(_) { printed } else { min(printed + 1, rows.size) }
  status
}

// Returns the reason that the next call has to pause for at once, if there is one.
fn Model.before_advance(edit self, rows: [Row], printed: Int) -> Pause? {
  if printed == rows.size { return none }
  if Mechanism.alarm() is some(alarm) { return Pause.from_name(alarm.name) }
  (now, millivolts, celsius) = (Mechanism.now(), Int(Mechanism.battery()), Mechanism.temperature())
  if celsius < -40 { return :too_cold }
  head = @profile.head
  @is_resting = celsius >= head.pause_celsius or (@is_resting and celsius > head.resume_celsius)
  if @is_resting { return :overheated }
  (@now, @celsius) = (now, celsius)
  if plain.dot_limit(@profile, millivolts) == 0 { return :battery_low }
  if @began.size > printed { return none }

  @began.push(now)
  @heat.push(List.filled(384, 0))
  @batch_size = plain.batch_size(@profile, rows[printed], millivolts)
  @pulses = List.filled(384, List<plain.Pulse>())
  @finished = Row.white()
  none
}

// Checks that a burst heats only unfinished black dots, and is asked to end as the first is done.
fn Model.check_burst(edit self, rows: [Row], printed: Int, burst: Burst) {
  around = plain.Surroundings {
    row: rows[printed],
    last: rows.get(printed - 1) else Row.white(),
    last_age: @now - (@began.get(printed - 1) else 0),
    earlier: rows.get(printed - 2) else Row.white(),
    earlier_age: @now - (@began.get(printed - 2) else 0),
  }

  together = min(@batch_size, plain.dot_limit(@profile, burst.millivolts))
  expect burst.dots.count() <= together
  cold = plain.cold_full_time(@profile, burst.millivolts, @celsius, together)
  var shortest = Int.max_value()
  for dot in 0..384 {
    if not burst.dots.has(dot) { continue }
    expect around.row.has(dot) and not @finished.has(dot)
    full = plain.full_time(@profile.head, cold, around, dot)
    left = plain.time_left(@pulses[dot], full)
    shortest = min(shortest, left)
    @heat[printed][dot] += burst.lasted
    if burst.lasted > 0 {
      @pulses[dot].push(plain.Pulse { micros: burst.lasted, full })
    }

    if burst.lasted == left {
      @finished.set(dot)

      // Whatever the rule for rounding says, the dot is neither pale nor burned.
      var shares = 0.0
      for pulse in @pulses[dot] { shares += F64(pulse.micros) / F64(pulse.full) }
      expect 1.0 - 1e-9 <= shares <= 1.001 + 1.0 / F64(full)
    }
  }

  expect burst.asked == shortest
}

data Burst { millivolts: Int, dots: Row, asked: Int, lasted: Int }

// Wraps the simulator, to list the bursts that it's given.
type Recorder {
  millivolts: Millivolts = 0,
  latched: Row = Row.white(),
  is_heating: Bool = false,
  bursts: List<Burst> = [],
}

Recorder is Mechanism {
  forward now, temperature, alarm, step, release_motor

  fn battery(edit self) -> Millivolts {
    @millivolts = Mechanism.battery()
    @millivolts
  }

  fn latch(edit self, dots: Row) {
    @latched = dots
    Mechanism.latch(dots)
  }

  fn heaters_on(edit self) {
    @is_heating = true
    Mechanism.heaters_on()
  }

  fn heaters_off(edit self) {
    @is_heating = false
    Mechanism.heaters_off()
  }

  fn wait(edit self, asked: Micros) -> Mechanism.wait {
    waited = Mechanism.wait(asked)
    lasted = if waited is :woken(sooner) { sooner } else { asked }
    if @is_heating {
      @bursts.push(Burst { millivolts: @millivolts, dots: @latched, asked, lasted })
    }

    waited
  }
}
