# thermal
This package drives the thermal head and paper motor of a handheld receipt printer. You give it receipts as rows of dots. It works out how long to heat each dot, heats them in bursts that a tired battery can supply, and moves the paper as fast as the work allows. It pauses when something is wrong, prints a receipt again if the paper ran out in it, and tells you what became of each one.

It's for the usual handheld mechanism, which has 58 mm paper, 384 dots in a row, 8 rows to the millimeter and one motor step to a row. It comes with a simulated head, motor and battery, so you can try it without hardware.

## Printing a receipt
Add the package to your program with `stet add PATH_TO_THIS_FOLDER acme/thermal`. This program prints a small slip on the simulator, while the lid is opened and closed.

```stet
import acme/thermal { Printer, Row }
import acme/thermal/mechanism { Mechanism }
import acme/thermal/simulator { Simulator }

fn main() {
  var simulator = Simulator.new(), printer = Printer.new()
  simulator.schedule(20_000, :raise(:lid_open))  // Times are in microseconds.
  simulator.schedule(90_000, :clear(:lid_open))

  slip = List.filled(24, Row.from_bytes([0xff, 0x00, 0xf0]))
  number = printer.submit(slip)
  Console.print("receipt {number} is queued")

  // After a pause, printing carries on from where it stopped, even in the middle of a row.
  while (with Mechanism = edit simulator { printer.print() }) is :paused(reason) {
    Console.print("paused: {reason}")
    simulator.idle(100_000)
  }

  Console.print("the paper has {simulator.paper.size} rows")
  for outcome in printer.collect_outcomes() {
    Console.print("receipt {outcome.number}: {outcome.ending}")
  }
}
```

With that as your program's main file, `stet run` prints:

```text
receipt 1 is queued
paused: lid_open
the paper has 24 rows
receipt 1: printed
```

The demo prints a whole payment slip while the lid is opened, the battery tires and the paper runs out, and saves the paper as receipt.pgm. Run it from this folder:

    stet build demo/main.stet -o tmp/demo && tmp/demo

## The calls
| Call | What it does |
|-|-|
| `Row.from_bytes(bytes)` | It makes a row from up to 48 bytes, with the leftmost dot in the first byte's highest bit. A white row just moves the paper. |
| `Printer.new(profile)` | It makes a driver. Keep the same one for every receipt. The profile has the head's, battery's and motor's numbers. This page uses the defaults in profile.stet, which are typical ones. |
| `submit(rows, heading)` | It queues a receipt, and returns its number, counted from 1. The heading is optional, and is only printed on fresh copies. With no rows, it fails with `EmptyReceipt`. |
| `push(row)` | It queues a loose row, which belongs to no receipt. |
| `feed(rows)` | It asks for 1 to 800 white rows, which is up to 100 mm. With any other number, it fails with `FeedOutOfRange` and changes nothing. |
| `rows_left()` | It counts the rows that aren't finished, including gaps, headings and feeds that are due. Keep more than 16 queued for full speed. |
| `print()` | It prints until it's `:finished` or `:paused(reason)`. Call it again to carry on. |
| `advance()` | It does the same for one row, and returns `:printing` if there are more. Call it again promptly, since the paper is moving. |
| `spoil()` | It spoils the copy that's under way, or returns false if there's none. |
| `cancel(number)` | It cancels a receipt, or returns false if that has ended or the number is unknown. |
| `abandon()` | It cancels every receipt and drops the loose rows and feeds, with no gap. A row that has begun stays queued, so that the next receipt isn't printed over it. |
| `collect_outcomes()` | It returns each new `Outcome` once, in the order that they ended. That has the receipt's `number`, its `ending` (`printed`, `cancelled` or `failed`) and its `spoiled_copies`. |

Printing pauses, with the heaters off and the motor released, for the board's three alarms: `lid_open`, `paper_missing` and `motor_fault`. It also pauses for `overheated`, `too_cold` and `battery_low`.

### Receipts
Receipts and loose rows share one queue, and are heated and paced alike.

- **Copies.** A copy is under way from when its first row begins until the paper moves past its last, and the receipt then ends as printed. A fresh copy's heading is part of it.
- **Spoiling.** A pause for `paper_missing`, or a call of `spoil`, spoils the copy that's under way. A row that has begun is finished, even if it's the last, and the copy's other rows are dropped. Then come a gap of 24 white rows and a fresh copy, which is the heading and the whole receipt. A gap, and the begun row before it, belong to no copy.
- **Failing.** At its third spoiled copy, whatever spoiled them, a receipt fails. The gap follows, and the queue goes on.
- **Cancelling.** If a copy of the receipt is under way, a begun row is finished and a gap follows. That copy doesn't count as spoiled. Otherwise its rows just leave the queue, and a gap that's already due stays.

### The feed key
You can call `feed` between any two other calls. Feeds add up, and the limit is for each request. The paper moves at the next `print` or `advance`, paced and paused as for any white rows.

- **A feed goes ahead of the receipts and loose rows that are waiting,** and they follow in their own order.
- **It never splits a slip.** A row that has begun, and a copy that's under way, are finished first, even if printing has paused in them.
- **It goes ahead of a fresh copy that hasn't begun,** even if it was asked for before the old copy was spoiled. So a new roll can be straightened before the slip is printed again. The gap is fed as well.
- **It isn't a receipt.** It has no number and no outcome, running out of paper in it spoils nothing, and cancelling leaves it as it is.

To serve a key that's held down, call `feed(20)` when it's pressed. Then call `advance()` and `feed(1)` by turns while it's held, and `print()` when it's let go. Add no row after an `advance` that paused, since the paper didn't move. That keeps enough rows queued for full speed, so 100 mm takes 1.3 s. If you only ever queue one row, the motor stops after each, and 100 mm takes 5 s.

## Using real hardware
Provide the `Mechanism` port in mechanism.stet, in place of the simulator. There are three things that the driver can't do for your board:
- **Wake the driver at an alarm.** `wait` has to return as soon as one is raised, since that's how the driver learns to cut a burst short. The heaters stay on for that wake-up time, unless the board also gates the strobe.
- **Time each burst exactly.** A timer that's 20 µs late adds that to each burst unnoticed. End the strobe in hardware if the timer can be late.
- **Set the profile's `clock_tick_micros` to at least the board's tick,** or the motor may stall. It's from 1 to 65,535, and 1 by default. A reading of `now` must never be ahead of the true time, and must be less than that far behind it.

## How it prints
- **Bursts.** The battery is measured before each one. The current that it can supply, without passing 3.5 A or sagging below 6 V, gives the most dots that may be heated: 57 at 7.4 V, and 11 at 6.4 V. A row's dots are split by population count into as few batches as that allows, coldest first. The batch size is the smallest that needs no more of them, and the last batch takes what's left.
- **Full time.** A dot's full time is how long one burst would have to last to give it a whole heating. It's worked out for each burst, from the voltage that was measured for it. A cold dot's delivers 140 µJ at the voltage that a batch and the terminal's own 400 mA leave, with 1% less for each degree above 25 °C. That batch has the size that the row began with, or the burst's dot limit if that's smaller. Each level of warmth takes 6% off. The temperature and warmth are those of the moment when the row was begun or last resumed.
- **Warmth.** A row loses a quarter of its heat every 2.5 ms, counted from when it first began by the clock as it reads, and is never warmed by its own earlier bursts. A dot gains a level for each black dot beside it, and a level for each quarter that's left in a black dot above it, up to three. It gains one for a black dot diagonally above that has all its heat, and one for a black dot two rows up that has at least half. This is added up for 64 dots at a time.
- **Shares.** A burst gives each of its dots a share, which is the time that it really lasted over the dot's full time. A dot is done when its shares make one whole.
- **Rounding.** A full time is rounded up to a microsecond. What a dot has left of it is kept in nanoseconds. When the dot is next heated at another full time, that's scaled in proportion and rounded up to a nanosecond. The burst that finishes it lasts for what's left, rounded up to a microsecond.
- **Speed.** The paper ramps between 20 and 80 mm/s over 16 rows. The driver looks that far ahead, to slow down for heavy rows and for the end of the queue. It allows each batch a cold dot's time and the profile's gap between bursts, and each row seven more gaps for its changes of level. A row that needs longer gets it. After a late row or a late step, the paper speeds up from the speed that it really had. Over any run of steps, it gains no more speed than the ramp allows in that many rows, apart from one microsecond of rounding for the whole run.
- **Overheating.** The paper slows down at 67 °C. At 70 °C printing pauses between rows, and the head rests until it's back to 55 °C.

bench/main.stet prints a 20 m roll. On a desktop processor the driver takes about 0.4 to 0.8 µs a row, where the paper takes at least 1,563. With a full battery, the simulated paper averages 79 mm/s at 10% black, and 16 mm/s when it's all black.

## What's proved
These hold for any profile, any answers from the board and any rows, including gaps, headings and feeds. They say what's true of one Printer's calls that return, and of whatever it does to the board. They take the board at its word, and don't show that printing gets anywhere, or that it never panics. The claims on `Printer.advance` in thermal.stet are the place to start reading.

- **The battery.** No burst draws more current than the profile allows, or pulls the battery below its floor, by Ohm's law with the profile's resistances and the voltage that was measured for that burst. The paper only moves if the battery has been measured since its row was begun or last resumed, and could supply a dot at the latest reading.
- **Heating times.** The paper only moves on once each black dot of the row has had exactly one whole heating, through any pauses, by the rules above for shares and rounding (driver/shares.stet).
  - No burst is asked to last longer than any of its dots still needs, so a finished dot is never heated again.
  - Each full time follows the rules above for full time and warmth (driver/timing.stet).
  - Changing the queue, or letting it run empty, never makes the driver forget the heat that a begun row has had, or the warmth of the rows before it.
- **Rounding.** However many bursts a dot has, its true shares add up to at least one whole. They're over by no more than one part in 999, plus a microsecond of its shortest full time. If its full time never changes, it gets exactly that (driver/rounding.stet).
- **White dots.** Only the black dots of the row that's being printed are ever latched, so white dots get no heat.
- **Alarms.** The heaters are only switched on if no alarm was found after the dots were latched. They then stay on for a single `wait`, and are switched off before the board is asked anything else. The paper only moves if no alarm was found after the last `wait`. Each call looks for an alarm after its last `wait` and its last reading of the battery, and any that it finds is the reason for its pause. So a low battery never hides one.
- **Overheating.** Once the head has read its pause temperature, no dot is heated and the paper doesn't move until it reads the resume temperature or lower. No alarm, change to the queue or reading below -40 °C ends the rest. The temperature is read before each row is begun or resumed, at each pause, and whenever the paper is stopped, even if that's because cancelling or abandoning emptied the queue. It isn't read during a row. With nothing queued and the paper already stopped, no sensor is read.
- **Rows.** `Row.from_bytes` puts each bit at its own dot. Rows are printed in the order that they were queued, apart from feeds, gaps and fresh copies. A row leaves the queue exactly when the paper has moved past it, unless it's spoiled, cancelled or abandoned before it has begun. `:finished` means that the queue is empty, and the motor is released at each pause and at the end.
- **Receipts.** Each call changes the queue and the outcomes just as the rules above say (driver/receipts.stet). A pause spoils the copy that's under way exactly when its reason is `paper_missing`.
  - No receipt ends twice, and all have ended once printing finishes. Each outcome is collected once, in order.
  - A receipt is reported printed exactly when the paper moves past the last row of a copy that wasn't spoiled or cancelled. The paper then ends with that whole copy, in order.
  - Cancelling or spoiling a receipt leaves everything else in the queue, once and in order.
  - Submitting, cancelling, spoiling and collecting never touch the board.
- **Feeds.** A feed is accepted exactly when it has 1 to 800 rows, and otherwise nothing changes. Asking never touches the board.
  - It adds just that many white rows to the queue, behind any begun row or copy that's under way, and changes no other row, number or outcome.
  - Cancelling and spoiling leave it there, once, so only the paper's moving or `abandon` takes its rows away.
  - No receipt, fresh copy or loose row begins while a feed is waiting.

Two things are checked as it runs. The driver panics, with the heaters off, if `wait` reports a longer burst than was asked for. It also panics at any overflow or bad index that the compiler hasn't ruled out.

## What's only tested
tests/ has a file for each rule, and the plain models are in tests/support/.

- **Printing finishes, and pauses only when it has to and for the right reason.** The tests print generated pictures on the default printer and on generated ones, through alarms, jams, swings of voltage and temperature, and rows that arrive late. They compare each pause, each burst's length and each dot's shares with a plain model. They also raise each alarm at each microsecond of a row's heating.
- **Receipts and feeds are paced just as loose rows are.** Generated mixes have to give the same paper as loose rows alone, to the microsecond. Another test submits, feeds, spoils, cancels and abandons at random through those troubles, and compares each row's heat and each outcome with a plain model.
- **Bursts are as large as their batch,** and the coldest dots go first.
- **The paper's speed follows its rules, and the motor never stalls.** With nothing wrong, each step's time is compared with a plain model, on a board that's as slow as its profile allows. In every test the simulator panics if the motor would stall, over one row or a run of them. That includes ramps of any length, boards that lose up to 50 ms at random, outside their bursts, and clocks with any tick that the profile allows.

## Limits
The driver has never driven real hardware.

### Receipts and the queue
- A failed or cancelled slip may have come out with all of its ink, as when the paper runs out in its last white rows. So the customer may have it.
- A slip that's reported printed may be split across two rolls. The board reports one alarm at a time, and the driver sees none between calls. If the roll is changed without a pause for `paper_missing`, as it may be with the lid open, call `spoil`.
- A new Printer, as after a restart, knows nothing of an old one's receipts, rest or half-printed row. It prints at 69 °C, and doesn't feed first, so it may heat the same dots again.
- The queue has no limit, and outcomes are kept until they're collected, though an ended receipt's rows aren't. `cancel` searches the queue from its front, which takes under a microsecond for each hundred receipts or loose rows on a desktop processor.

### Heating
- A row's last batch can be much smaller than the rest, even on a steady battery. At 6,460 mV, 183 cold dots go as thirteen batches of 14 and then one of 1. A small burst keeps a whole batch's time but sags the battery less, so that dot gets 151 µJ in place of 140.
- A change of voltage can leave a small burst too. A row of 58 cold dots that begins at 7.5 V and resumes at 7.4 V goes as 57 and then 1, and the last gets 188 µJ. On a slip with a noisy battery reading, only 3 dots in 55,020 got over a fifth too much, but that's a measurement and not a bound.
- After a long pause in a row, the next row isn't shortened for it, even if most of its heat came after the pause.
- Warmth is judged for a whole row at once, and not for each batch. At 6.4 V a black row takes over 20 ms and counts as cold when it ends, so a dot right below its last batch isn't shortened for it.

### The head and the battery
- Only a reading taken before a row is begun or resumed ends a rest. A head that reads 50 °C at a pause for the lid, and 60 °C once that's closed, is still resting.
- The pack's resistance comes from the profile and isn't measured, so a pack that has aged beyond it can still sag too far.
- The battery isn't measured while a row waits for its step, so one that dies then is found at the next row.

### The paper's speed
- Half a millisecond of work between rows, or a sagging battery, can brake the paper hard. That means slowing faster than the motor's ramp, which can smear a row. Cancelling or spoiling can do it too.
- An alarm, `battery_low`, `too_cold` or abandoning stops the paper without a ramp. It starts again from its lowest speed.
- Braking for a hot head begins 3 °C below the pause temperature for any motor. A ramp of some hundreds of rows may not be over in time, and the paper then stops without the rest of it.
- A coarse clock prints more slowly, since the driver is less sure of the motor's speed. A feed of 100 mm averages 77 mm/s with a tick of 1 µs, 62 mm/s with 30 µs, and 17 mm/s with 1,000 µs. A step can come up to three ticks late, so the paper also slows down less evenly, and the simulator may count that among its hard stops.
- A board that's late at every step prints more slowly, since its next step might be on time. A `step` that takes 20 µs allows 79 mm/s, and one that takes 100 µs allows 49. A motor with a longer ramp loses more, both to that and to a coarse clock.

### The simulator
- It records heating times, and doesn't model how dark the paper turns.
- It's slow to schedule a very long trace, unless the latest event comes first. A million events take minutes in order of time, and under a second in reverse.
