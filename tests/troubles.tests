// Prints generated pictures while things go wrong, and compares the paper with the plain rules.
// The simulator itself panics on a brownout, a stall, or heat during an alarm.
import random
import ../simulator { Simulator }
import ../thermal { Printer, Profile, Row }
import ./support/model { Model }
import ./support/plain
import ./support/samples { between }
import ./support/troubles { add_trouble, wait_out }

test "every dot gets its time exactly, whenever its row is pushed and whatever goes wrong" (
  seed: u64,
) {
  var rng = random.new(seed)
  profile = samples.each_profile(edit rng)
  var simulator = Simulator.new(profile), printer = Printer.new(profile), model = Model.new(profile)
  simulator.apply(:battery(samples.charged(edit rng, profile)))
  rows = samples.picture(edit rng, 50)
  for _ in 0..rng.below(40) { add_trouble(edit rng, profile, edit simulator) }

  // The application pushes all the rows at once, or keeps ahead of the paper, or falls behind it.
  most_at_once = each(50, 8, 2)
  var pushed = 0
  loop {
    arriving = if most_at_once == rows.size { rows.size } else { rng.below(most_at_once) }
    for row in rows[pushed..].first_items(arriving) {
      printer.push(row)
      pushed += 1
    }

    status = model.advance(edit printer, edit simulator, rows[..pushed])
    if simulator.paper.size == rows.size { break }
    if status is :finished { simulator.idle(rng.below(2 * profile.head.fade_micros)) }
    if status is :paused(reason) { wait_out(reason, edit rng, edit simulator) }
  }

  expect simulator.paper.size == rows.size and simulator.under_head.sum() == 0
  for at, line in simulator.paper { expect line.heat[..] == model.heat[at] }
}

test "every dot gets one whole heating, however often its row is interrupted and changes" (
  seed: u64,
) {
  var rng = random.new(seed)
  profile = samples.each_profile(edit rng)
  var simulator = Simulator.new(profile), printer = Printer.new(profile), model = Model.new(profile)
  flat = samples.flat_millivolts(profile)
  rows = List.filled_by(6, _ => samples.noise(edit rng, rng.below(100)))
  for row in rows { printer.push(row) }
  while simulator.paper.size < rows.size {
    simulator.apply(:clear(:lid_open))
    simulator.apply(:temperature(between(edit rng, -40, profile.head.resume_celsius)))
    for _ in 0..4 {
      simulator.schedule(rng.below(2000), :battery(u16(flat + rng.below(2200))))
    }

    simulator.schedule(rng.below([200, 2000][rng.below(2)]), :raise(:lid_open))
    _ = model.advance(edit printer, edit simulator, rows)
    simulator.idle(rng.below(profile.head.fade_micros / 2))
    expect simulator.clock < 60_000_000
  }

  for at, line in simulator.paper { expect line.heat[..] == model.heat[at] }
}

test "any printer that can heat a dot gives just the black ones their times" (
  profile: Profile,
  millivolts: u16,
  rows: [Row; 3],
) {
  var simulator = Simulator.new(profile), printer = Printer.new(profile), model = Model.new(profile)
  simulator.apply(:battery(millivolts))
  for row in rows { printer.push(row) }
  loop {
    simulator.apply(:temperature(profile.head.resume_celsius))
    match model.advance(edit printer, edit simulator, rows) {
      :printing => {}
      :finished => break
      :paused(reason) => {
        expect reason == :battery_low and simulator.bursts == 0
        expect plain.dot_limit(profile, millivolts) == 0
        return
      }
    }
  }

  for at, line in simulator.paper {
    expect every dot in 0..384 { (line.heat[dot] > 0) == rows[at].has(dot) }
    expect line.heat[..] == model.heat[at]
  }
}
