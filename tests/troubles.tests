// Prints generated pictures while things go wrong, and compares the paper with the plain rules.
// The simulator itself panics on a brownout, a stall, or heat during an alarm.
import random
import ../mechanism { Alarm, Mechanism }
import ../simulator { Event, Simulator }
import ../thermal { Printer, Profile, Row }
import ./plain

// Each band of rows is white, black, or noise of some density.
fn picture(edit rng: random.Rng, rows: Int) -> List<Row> {
  var percent = 0
  List.filled_by(rows, _ => {
    if rng.below(12) == 0 { percent = [0, 2, 10, 20, 50, 90, 100][rng.below(7)] }
    var row = Row.white()
    for dot in 0..384 {
      if rng.below(100) < percent { row.set(dot) }
    }

    row
  })
}

// Schedules something to go wrong within the next 200 ms, and to be put right within 20 ms of that.
fn add_trouble(edit rng: random.Rng, edit simulator: Simulator) {
  alarm = Alarm.all[rng.below(3)]
  (trouble, cure): (Event, Event) = match rng.below(5) {
    0 => (:battery(u16(6100 + rng.below(500))), :battery(u16(6300 + rng.below(2100))))
    1 => (:temperature(rng.below(150) - 60), :temperature(rng.below(55)))
    2 => (:jam, :clear(:motor_fault))
    else => (:raise(alarm), :clear(alarm))
  }

  delay = rng.below(200_000)
  simulator.schedule(delay, trouble)
  simulator.schedule(delay + rng.below([100, 20_000][rng.below(2)]), cure)
}

// What each row of the paper should get, given what the sensors read as the row could first begin.
type Model { began: List<Int> = [], pulses: List<List<Int>> = [], is_cooling: Bool = false }

fn Model.before_advance(edit self, rows: [Row], printed: Int) {
  if Mechanism.alarm() is not none { return }
  (now, millivolts, celsius) = (Mechanism.now(), Int(Mechanism.battery()), Mechanism.temperature())
  if celsius < -40 { return }
  @is_cooling = celsius >= 70 or (@is_cooling and celsius > 55)
  if @is_cooling or @pulses.size > printed or plain.dot_limit(millivolts) == 0 { return }

  around = plain.Surroundings {
    row: rows[printed],
    last: rows.get(printed - 1) else Row.white(),
    last_age: now - (@began.get(printed - 1) else 0),
    earlier: rows.get(printed - 2) else Row.white(),
    earlier_age: now - (@began.get(printed - 2) else 0),
  }

  @began.push(now)
  @pulses.push(plain.pulses(around, millivolts, celsius))
}

test "every dot gets its time exactly, whatever goes wrong" (seed: u64) {
  var rng = random.new(seed), simulator = Simulator.new(), printer = Printer.new(), model = Model {}
  rows = picture(edit rng, 50)
  for row in rows { printer.push(row) }
  for _ in 0..rng.below(40) { add_trouble(edit rng, edit simulator) }

  loop {
    printed = simulator.paper.size
    status = with Mechanism = edit simulator {
      model.before_advance(rows, printed)
      printer.advance()
    }

    expect not simulator.is_heating and simulator.is_motor_powered == (status is :printing)
    expect printer.rows_left() + simulator.paper.size == rows.size
    if status is :finished { break }
    if status is :paused(reason) {
      expect simulator.paper.size == printed and simulator.clock < 60_000_000
      simulator.idle(rng.below(5000))
      if reason is :motor_fault { simulator.apply(:clear(:motor_fault)) }
    }
  }

  expect simulator.paper.size == rows.size and simulator.under_head.sum() == 0
  for at, line in simulator.paper { expect line.heat[..] == model.pulses[at] }
}

test "with nothing wrong, the paper never brakes hard" (seed: u64) {
  var rng = random.new(seed), simulator = Simulator.new(), printer = Printer.new()
  simulator.apply(:battery(u16(6300 + rng.below(2100))))
  simulator.apply(:temperature(rng.below(100) - 35))
  for row in picture(edit rng, 120) { printer.push(row) }
  expect (with Mechanism = edit simulator { printer.print() }) == :finished
  expect simulator.hard_stops == 0
}

test "any printer that can heat a dot prints just the black ones" (
  profile: Profile,
  millivolts: u16,
  rows: [Row; 3],
) {
  var simulator = Simulator.new(profile), printer = Printer.new(profile)
  simulator.apply(:battery(millivolts))
  for row in rows { printer.push(row) }
  loop {
    simulator.apply(:temperature(profile.head.resume_celsius))
    match (with Mechanism = edit simulator { printer.advance() }) {
      :printing => {}
      :finished => break
      :paused(reason) => {
        expect reason == :battery_low and simulator.bursts == 0
        return
      }
    }
  }

  for at, line in simulator.paper {
    expect every dot in 0..384 { (line.heat[dot] > 0) == rows[at].has(dot) }
  }
}
