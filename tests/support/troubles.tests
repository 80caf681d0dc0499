// Makes things go wrong at random, and come right again.
import random
import ../../mechanism { Alarm }
import ../../simulator { Event, Simulator }
import ../../thermal { Pause, Profile }
import ./samples { between }

// Schedules something to go wrong within the next 200 ms, and to be put right within 20 ms of that.
pub fn add_trouble(edit rng: random.Rng, profile: Profile, edit simulator: Simulator) {
  alarm = Alarm.all[rng.below(3)]
  (trouble, cure): (Event, Event) = match rng.below(5) {
    0 => {
      weak = u16(samples.flat_millivolts(profile) + between(edit rng, -120, 400))
      (:battery(weak), :battery(samples.charged(edit rng, profile)))
    }
    1 => {
      extreme = between(edit rng, -60, profile.head.pause_celsius + 20)
      (:temperature(extreme), :temperature(rng.below(profile.head.resume_celsius)))
    }
    2 => (:jam, :clear(:motor_fault))
    else => (:raise(alarm), :clear(alarm))
  }

  delay = rng.below(200_000)
  simulator.schedule(delay, trouble)
  simulator.schedule(delay + rng.below([100, 20_000][rng.below(2)]), cure)
}

// What the application does about a pause.
pub fn wait_out(reason: Pause, edit rng: random.Rng, edit simulator: Simulator) {
  expect simulator.clock < 60_000_000
  simulator.idle(rng.below(5000))
  if reason is :motor_fault { simulator.apply(:clear(:motor_fault)) }
}
