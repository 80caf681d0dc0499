# thermal
A driver for a handheld receipt printer with a 384-dot thermal head. You queue receipts or loose rows of dots, and it works out each dot's heating time, heats them in bursts that the battery can supply, and steps the paper. A receipt that runs out of paper is printed again whole, and you learn what became of each. It comes with a simulated head, motor and battery.

## Using it
Add the package to your program with `stet add PATH_TO_THIS_FOLDER acme/thermal`.

```stet
import acme/thermal { Printer, Row }
import acme/thermal/mechanism { Mechanism }
import acme/thermal/simulator { Simulator }

fn main() {
  var board = Simulator.new(), printer = Printer.new()
  board.schedule(20_000, :raise(:lid_open))  // Times are in microseconds.
  board.schedule(90_000, :clear(:lid_open))

  slip = List.filled(24, Row.from_bytes([0xff, 0x00, 0xf0]))
  number = printer.submit(slip, heading: [Row.black()])  // Only fresh copies have the heading.

  // After a pause, printing carries on from where it stopped, even in the middle of a pulse. If the
  // paper ran out in a receipt, a fresh copy follows.
  while (with Mechanism = edit board { printer.print() }) is :paused(reason) {
    Console.print("paused: {reason}")
    board.idle(100_000)
  }

  Console.print("{board.paper.size} rows, and the first dot had {board.paper[0].heat[0]} µs")
  for outcome in printer.collect_outcomes() {
    if outcome.number == number { Console.print("the slip: {outcome.ending}") }
  }
}
```

| Call | What it does |
|-|-|
| `Row.from_bytes(bytes)` | Reads up to 48 bytes, with the leftmost dot in the first byte's highest bit. A white row feeds the paper. |
| `Printer.new(profile)` | Makes a driver. Keep the same one for every receipt. profile.stet has the head's, battery's and motor's numbers, with their defaults. |
| `submit(rows, heading)` | Queues a receipt, and returns its number, counted from 1. The heading is optional. With no rows, it fails with `EmptyReceipt`. |
| `push(row)`, `rows_left()` | Queue a loose row, and count the rows that aren't finished, including gaps, headings and feeds that are due. Keep more than 16 queued for full speed. |
| `feed(rows)` | Asks for 1 to 800 white rows, ahead of what's waiting. With any other number, it fails with `FeedOutOfRange` and changes nothing. |
| `print()` | Prints until it's `:finished` or `:paused(reason)`. Call it again to carry on. |
| `advance()` | The same for one row, and returns `:printing` if there are more. Call it again promptly, since the paper is moving. |
| `spoil()` | Spoils the copy that's under way, as when the roll was changed with the lid open. Returns false if there's none. |
| `cancel(number)` | Cancels a receipt. Returns false if it has ended, or the number is unknown. |
| `abandon()` | Cancels every receipt and drops the loose rows and feeds, with no gap. A row that has begun stays queued, so that the next receipt isn't printed over it. |
| `collect_outcomes()` | Returns each new `Outcome` once, in the order that they ended. It has the receipt's `number`, its `ending` (`printed`, `cancelled` or `failed`) and its `spoiled_copies`. |

It pauses for `lid_open`, `paper_missing`, `motor_fault`, `overheated`, `battery_low` and `too_cold`, with the heaters off and the motor released. If the board is reporting an alarm when the battery is found too low, the pause has the alarm's reason.

It's for the usual handheld mechanism: 58 mm paper, 384 dots, 8 rows to the millimeter and one motor step to a row. The default profile has typical numbers for one.

For real hardware, provide the `Mechanism` port in mechanism.stet. The board has two duties that the driver can't do for it:
- **Wake the driver at an alarm.** `wait` has to return as soon as one is raised, since that's how the driver learns to cut a burst short. The heaters stay on for that wake-up time, unless the board also gates the strobe.
- **Time each burst exactly.** The driver takes `wait` at its word, so a timer that's 20 µs late adds that to each burst unnoticed. End the strobe in hardware if the timer can be late.

**The profile's `clock_tick_micros` must be at least the board's tick,** or the motor may stall. It's from 1 to 65,535, and 1 by default. A reading of `now` must never be ahead of the true time, and must be less than that far behind it. A coarser clock prints more slowly, since the driver is less sure of the motor's speed. On the simulator, a feed of 100 mm averages 77 mm/s with a tick of 1 µs, 62 mm/s with 30 µs, and 17 mm/s with 1,000 µs. A motor with a longer ramp loses more.

The demo prints a payment slip while the lid is opened, the battery tires and the paper runs out. It shows the slip's outcome, and saves the paper as receipt.pgm:

    stet build demo/main.stet -o tmp/demo && tmp/demo

## Receipts
Receipts and loose rows share one queue, and are heated and paced alike. Only `print` and `advance` touch the board.

- **Copies.** A copy is under way from when its first row begins until the paper moves past its last, and the receipt then ends as printed. A fresh copy's heading is part of it.
- **Spoiling.** A pause for `paper_missing`, or a call of `spoil`, spoils the copy that's under way. A row that has begun is finished, even if it's the last, and the copy's other rows are dropped. Then come a gap of 24 white rows, any feeds that are waiting, the heading and the whole receipt. A gap, and the begun row before it, belong to no copy.
- **Failing.** At its third spoiled copy a receipt fails. The gap follows, and the queue goes on.
- **Cancelling.** If a copy of the receipt is under way, a begun row is finished and a gap follows. That copy doesn't count as spoiled. Otherwise its rows just leave the queue, and a gap that's already due stays.

Cancelling, spoiling or abandoning may slow the paper without a ramp. An ended receipt's rows aren't kept. `cancel` searches the queue from its front, which takes under a microsecond for each hundred receipts or loose rows on a desktop processor.

## The feed key
`feed(rows)` moves the paper on by up to 800 white rows, which is 100 mm. Call it between any two other calls. Feeds add up, and the limit is for each request. `rows_left()` counts a feed at once, but the paper only moves at the next `print` or `advance`, paced and paused as for any white rows.

- **It goes ahead of the receipts and loose rows that are waiting,** and they follow in their own order.
- **It never splits a slip.** A row that has begun, and a copy that's under way, are finished first, even if printing has paused in them.
- **It goes ahead of a fresh copy that hasn't begun,** even if it was asked for before the old copy was spoiled. So a new roll can be straightened before the slip is printed again. The gap is fed as well.
- **It isn't a receipt.** It has no number and no outcome, and running out of paper in it spoils nothing. Cancelling leaves it as it is, and abandoning drops it.

## How it prints
The numbers here are the default profile's.

- **Bursts.** The battery is measured before each one. The current that it can supply, without passing 3.5 A or sagging below 6 V, gives the most dots that may be heated: 57 at 7.4 V, and 11 at 6.4 V. A row's dots are split by population count into batches of about equal size, coldest first.
- **Full time.** Each burst has its own, from the voltage that was measured for it. A cold dot's is the time that delivers 140 µJ at the voltage that a batch and the terminal's own 400 mA leave, with 1% less for each degree above 25 °C. The batch is the size that the row began with, or the burst's dot limit if that's smaller. Each level of warmth takes 6% off. The temperature and warmth are those of the moment when the row was begun or last resumed.
- **A limit on even energy.** A burst that's smaller than its batch keeps the batch's time. It sags the battery less, so its dots get more energy than they're due. On a slip with a noisy battery reading, only 3 dots in 55,020 got over a fifth too much. That's a measurement and not a bound: a row of 58 cold dots that begins at 7.5 V and resumes at 7.4 V goes as 57 and then 1, and the last gets 188 µJ in place of 140.
- **Shares.** A burst gives each of its dots a share: the time that it really lasted, over the dot's full time. A dot is done when its shares make one whole.
- **Rounding.** A full time is rounded up to a microsecond. What a dot has left of it is kept in nanoseconds. When the dot is next heated at another full time, that's scaled in proportion and rounded up to a nanosecond. The burst that finishes it lasts for what's left, rounded up to a microsecond. So a dot is never short, and gets exactly its full time if that never changes.
- **Warmth.** A row loses a quarter of its heat every 2.5 ms, counted from when it first began by the clock as it reads, and is never warmed by its own earlier bursts. A dot gains a level for each black dot beside it, and a level for each quarter that's left in a black dot above it, up to three. It gains one for a black dot diagonally above that has all its heat, and one for a black dot two rows up that has at least half. This is added up for 64 dots at a time.
- **Speed.** The paper ramps between 20 and 80 mm/s over 16 rows. The driver looks that far ahead, to slow down for heavy rows and for the end of the queue. It allows each batch a cold dot's time and the profile's gap between bursts, and each row seven more gaps for its changes of level. A row that needs longer gets it. After a late row or a late step, the paper speeds up from the speed that it really had. Over any run of steps, it gains no more speed than the ramp allows in that many rows, apart from one microsecond of rounding for the whole run.
- **Overheating.** The paper slows down at 67 °C, and pauses between rows from 70 °C until the head is back to 55 °C.

bench/main.stet prints a 20 m roll. On a desktop processor the driver takes about 0.4 to 0.8 µs a row, where the paper takes at least 1,563. With a full battery, the simulated paper averages 79 mm/s at 10% black, and 16 mm/s when it's all black.

## What's proved
These hold for any profile, any answers from the board and any rows, including gaps, headings and feeds. The claims on `Printer.advance` in thermal.stet are the place to start reading.

- **The battery.** No burst draws more current than the profile allows, or pulls the battery below its floor, by Ohm's law at the voltage that was measured for that burst. The pack's resistance comes from the profile and isn't measured, so a pack that has aged beyond it can still sag too far. The paper only moves if the battery has been measured since its row was begun or last resumed, and could supply a dot at the latest reading. It isn't measured again while a row waits for its step.
- **Heating times.** The paper only moves on once each black dot of the row has had exactly one whole heating, through any pauses, by the rules above for shares and rounding (driver/shares.stet).
  - No burst is asked to last longer than any of its dots still needs, so a finished dot is never heated again.
  - Each full time follows the rules above for full time and warmth (driver/timing.stet).
  - Changing the queue, or letting it run empty, never makes the driver forget the heat that a begun row has had, or the warmth of the rows before it.
- **Rounding.** However many bursts a dot has, its true shares add up to at least one whole. They're over by no more than one part in 999, plus a microsecond of its shortest full time. If its full time never changes, it gets exactly that (driver/rounding.stet).
- **White dots.** Only the black dots of the row that's being printed are ever latched, so white dots get no heat.
- **Alarms.** The heaters are only switched on if no alarm was found after the dots were latched. They then stay on for a single `wait`, and are switched off before the board is asked anything else. The paper only moves if no alarm was found after the last `wait`. Each call looks for an alarm after its last `wait` and its last reading of the battery, and any that it finds is the reason for its pause. So a low battery never hides one.
- **Overheating.** Once the head has read its pause temperature, no dot is heated and the paper doesn't move until it reads the resume temperature or lower. No alarm, change to the queue or reading below -40 °C ends the rest. The temperature is read before each row is begun or resumed, at each pause, and whenever the paper is stopped, even if that's because cancelling or abandoning emptied the queue. It isn't read during a row. With nothing queued and the paper already stopped, no sensor is read.
- **Rows.** `Row.from_bytes` puts each bit at its own dot. Rows are printed in the order that they were queued, apart from feeds, gaps and fresh copies. A row leaves the queue exactly when the paper has moved past it, unless it's spoiled, cancelled or abandoned before it has begun. `:finished` means that the queue is empty, and the motor is released at each pause and at the end.
- **Receipts.** Each call changes the queue and the outcomes just as the rules above say (driver/receipts.stet). A pause spoils the copy that's under way exactly when its reason is `paper_missing`.
  - No receipt ends twice, and all have ended once printing finishes. Each outcome is collected once, in order.
  - A receipt is reported printed exactly when the paper moves past the last row of a copy that wasn't spoiled or cancelled. The paper then ends with that whole copy, in order.
  - Cancelling or spoiling a receipt leaves everything else in the queue, once and in order.
  - Submitting, cancelling, spoiling and collecting never touch the board.
- **Feeds.** A feed is accepted exactly when it has 1 to 800 rows, and otherwise nothing changes. Asking never touches the board.
  - It adds just that many white rows to the queue, behind any begun row or copy that's under way, and changes no other row, number or outcome.
  - Cancelling and spoiling leave it there, once, so only the paper's moving or `abandon` takes its rows away.
  - No receipt, fresh copy or loose row begins while a feed is waiting.

Where the proofs stop:
- **They take the board at its word.** A burst counts for as long as `wait` says that it lasted. Noticing an alarm, ending that `wait` for it, and switching the heaters without delay, are up to the board.
- **They don't show that a printed receipt is all on one roll.** The board chooses between two alarms, and the driver sees none between calls. If the roll is changed without a pause for `paper_missing`, call `spoil`, or the split slip is reported printed.
- **They're about one Printer.** A new one, as after a restart, knows nothing of a half-printed row or a rest, so it may heat the same dots again.
- **They say what's true of a call that returns, and of whatever is done to the board.** They don't show that printing gets anywhere, or that it never panics.

## What's checked at run time
The driver panics, with the heaters off, if `wait` reports a longer burst than was asked for. So does any overflow or bad index that the compiler hasn't ruled out.

## What's only tested
- **That printing finishes, and pauses only when it has to and for the right reason.** The tests print generated pictures on the default printer and on generated ones, through alarms, jams, swings of voltage and temperature, and rows that arrive late. They compare each pause, each burst's length and each dot's shares with a plain model (tests/). They also raise each alarm at each microsecond of a row's heating.
- **That receipts and feeds are paced just as loose rows are.** Generated mixes have to give the same paper as loose rows alone, to the microsecond. Another test submits, feeds, spoils, cancels and abandons at random through those troubles, and compares each row's heat and each outcome with a plain model.
- **That bursts are as large as their batch,** and that the coldest dots go first.
- **The paper's speed.** With nothing wrong, each step's time is compared with a plain model, on a board that's as slow as its profile allows. In every test the simulator panics if the motor would stall, over one row or a run of them. That includes ramps of any length, boards that lose up to 50 ms at random, outside their bursts, and clocks with any tick that the profile allows.

It has never driven real hardware. The simulator records heating times, and doesn't model how dark the paper turns.
