// Boards that keep time less well than the simulator.
import random
import ../../mechanism { Alarm, Mechanism }
import ../../profile { Micros }
import ../../simulator { Simulator, latch_micros }
import ../../thermal { Printer, Row, Status }

// Wraps the simulator, to be as slow between bursts as a profile allows.
pub data SlowBoard { gap_micros: u16 }

pub SlowBoard is Mechanism {
  forward now, battery, temperature, alarm, heaters_on, heaters_off, wait, step, release_motor

  fn latch(self, dots: Row) {
    _ = Mechanism.wait(Int(@gap_micros) - latch_micros)
    Mechanism.latch(dots)
  }
}

// Wraps the simulator with a timer that wakes early for no reason, and a step that's slow to begin.
pub data RestlessBoard { longest_wait: Micros, step_micros: Micros }

pub RestlessBoard is Mechanism {
  forward now, battery, temperature, alarm, latch, heaters_on, heaters_off, release_motor

  fn wait(self, micros: Micros) -> Mechanism.wait {
    waited = Mechanism.wait(min(micros, @longest_wait))
    if waited is :elapsed and micros > @longest_wait { :woken(@longest_wait) } else { waited }
  }

  fn step(self) -> Mechanism.step {
    _ = Mechanism.wait(@step_micros)
    Mechanism.step()
  }
}

// Wraps the simulator with a processor that's now and then called away, though never in a burst.
pub data DistractedBoard { rng: random.Rng, longest_delay: Micros, is_heating: Bool = false }

fn DistractedBoard.dawdle(edit self) {
  if not @is_heating and @rng.below(16) == 0 { _ = Mechanism.wait(@rng.below(@longest_delay + 1)) }
}

pub DistractedBoard is Mechanism {
  forward now, battery, temperature, latch, release_motor

  fn alarm(edit self) -> Alarm? {
    @dawdle()
    Mechanism.alarm()
  }

  fn heaters_on(edit self) {
    Mechanism.heaters_on()
    @is_heating = true
  }

  fn heaters_off(edit self) {
    Mechanism.heaters_off()
    @is_heating = false
  }

  fn wait(edit self, micros: Micros) -> Mechanism.wait {
    @dawdle()
    Mechanism.wait(micros)
  }

  fn step(edit self) -> Mechanism.step {
    @dawdle()

    // No driver can know of an alarm that comes while the board is putting off its step.
    if Mechanism.alarm() is not none { return :faulted }
    stepped = Mechanism.step()
    @dawdle()
    stepped
  }
}

// Wraps a board with a clock that counts whole ticks.
pub data CoarseBoard { tick: Micros }

pub CoarseBoard is Mechanism {
  forward battery, temperature, alarm, latch, heaters_on, heaters_off, wait, step, release_motor

  fn now(self) -> Micros { Mechanism.now() / @tick * @tick }
}

pub fn print_with_tick(edit printer: Printer, edit simulator: Simulator, tick: Micros) -> Status {
  with Mechanism = edit simulator {
    with Mechanism = CoarseBoard { tick } { printer.print() }
  }
}
