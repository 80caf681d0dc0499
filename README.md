# thermal
A driver for a handheld receipt printer with a 384-dot thermal head. You queue rows of dots, and it works out each dot's heating time, heats them in bursts that the battery can supply, and steps the paper. It comes with a simulated head, motor and battery.

## Using it
Add the package to your program with `stet add PATH_TO_THIS_FOLDER acme/thermal`.

```stet
import acme/thermal { Printer, Row }
import acme/thermal/mechanism { Mechanism }
import acme/thermal/simulator { Simulator }

fn main() {
  var board = Simulator.new(), printer = Printer.new()
  board.schedule(20_000, :raise(:lid_open))  // Times are in microseconds.
  board.schedule(90_000, :clear(:lid_open))

  for _ in 0..24 { printer.push(Row.from_bytes([0xff, 0x00, 0xf0])) }

  // After a pause, printing carries on from where it stopped, even in the middle of a pulse.
  while (with Mechanism = edit board { printer.print() }) is :paused(reason) {
    Console.print("paused: {reason}")
    board.idle(100_000)
  }

  Console.print("{board.paper.size} rows, and the first dot had {board.paper[0].heat[0]} µs")
}
```

| Call | What it does |
|-|-|
| `Row.from_bytes(bytes)` | Reads up to 48 bytes, with the leftmost dot in the first byte's highest bit. A white row feeds the paper. |
| `Printer.new(profile)` | Makes a driver. profile.stet has the head's, battery's and motor's numbers, with their defaults. |
| `push(row)`, `rows_left()` | Queue a row, and count those that aren't finished. Keep more than 16 queued for full speed. |
| `print()` | Prints until it's `:finished` or `:paused(reason)`. Call it again to carry on. |
| `advance()` | The same for one row, and returns `:printing` if there are more. Call it again promptly, since the paper is moving. |

It pauses for `lid_open`, `paper_missing`, `motor_fault`, `overheated`, `battery_low` and `too_cold`, with the heaters off and the motor released.

For real hardware, provide the `Mechanism` port in mechanism.stet. **Its `wait` has to return as soon as an alarm is raised,** since that's how the driver learns to cut a burst short.

The demo prints a payment slip while the lid is opened and the battery tires, and saves the paper as receipt.pgm:

    stet build demo/main.stet -o tmp/demo && tmp/demo

## How it prints
The numbers here are the default profile's.

- **Bursts.** The battery is measured before each one. The current that it can supply, without passing 3.5 A or sagging below 6 V, gives the most dots that may be heated: 57 at 7.4 V, and 11 at 6.4 V. A row's dots are split by population count into batches of about equal size, coldest first.
- **Heating time.** A cold dot gets the time that delivers 140 µJ at the voltage that its batch leaves, with 1% less for each degree above 25 °C. Each level of warmth takes 6% off that.
- **Warmth.** A row loses a quarter of its heat every 2.5 ms. A dot gains a level for each black dot beside it, and a level for each quarter that's left in a black dot above it, up to three. It gains one for a black dot diagonally above that has all its heat, and one for a black dot two rows up that has at least half. This is added up for 64 dots at a time.
- **Speed.** The paper ramps between 20 and 80 mm/s over 16 rows. The driver looks that far ahead, to slow down for heavy rows and for the end of the queue. A row that needs longer gets it.
- **Overheating.** The paper slows down at 67 °C, and pauses between rows from 70 °C until the head is back to 55 °C.

bench/main.stet prints a 20 m roll. On a desktop processor the driver takes 0.3 to 0.6 µs a row, where the paper takes at least 1,563. With a full battery, the simulated paper averages 79 mm/s at 10% black, and 17 mm/s when it's all black.

## What's proved
These hold for any profile, any rows and any answers from the board.

- No burst draws more current than the profile allows, or pulls the battery below its floor, by Ohm's law at the voltage that was measured for that burst.
- The heaters are only switched on if no alarm was found after the dots were latched. They then stay on for a single `wait`, and are switched off before the board is asked anything else. That `wait` ends at an alarm is up to the board.
- Only the black dots of the row that's being printed are ever latched, so white dots get no heat.
- The masks give each dot the level of warmth that's described above, given how much heat the earlier rows have left.
- Given those levels and a cold dot's pulse, each black dot is owed the shortened pulse for its level. Each burst, whole or interrupted, takes exactly the time that it lasted off what its dots are owed, and changes no other dot's.
- A row leaves the queue exactly when the motor has moved the paper past it, and the motor is only stepped if the latest look found no alarm.

## What's only tested
- **That each dot's total is its calculated time, from end to end.** The proofs cover the steps above, but not the cold pulse's formula, the fading of heat or the code that joins the steps. The tests print generated pictures through alarms, jams and swings of voltage and temperature, and compare every dot with a plain model (tests/). They also raise each alarm at each microsecond of a row's heating.
- That printing finishes, uses as many dots as the battery allows, and pauses for the right reason.
- The paper's speed, and the pause for overheating. The simulator panics if the motor would stall.

It has never driven real hardware. The simulator records heating times, and doesn't model how dark the paper turns.
