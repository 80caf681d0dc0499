# Reviews

## 2027-01-08, at 0729030
There are two bugs, both about the motor. Nothing that I tried broke SPEC.md's three rules on a board that does its duties.

### What I tried
All of it was from a separate program that adds the package, as README.md says.
- README.md's example, and feeds of -1, 0, 1, 800, 801 and both ends of Int.
- 6,000 random sessions, of 2.2 million rows, on the default printer and on others with ramps of up to 80 rows. They mixed receipts, loose rows and feeds. Half also had spoiling, cancelling, alarms, jams, and swings of voltage and temperature. Each row spelled its own number, so the paper could be checked without the project's models. Printed receipts were whole, each receipt ended once, loose rows kept their order, and the white rows added up exactly. The motor never stalled, and with nothing wrong it never braked hard.
- A receipt of 160,000 rows, spoiled with 100,000 feeds waiting, printed in 0.25 s. Cancelling the last of 160,000 receipts took 0.6 ms.
- Two troubles at once, trouble during a pause, a restart, an aged battery, a late timer and clocks with coarse ticks.

### Bugs
Each starts with a new Printer on the default simulator.

**1. The motor stalls on a board whose clock ticks more coarsely than a microsecond.**
- *Input:* Wrap the simulator in a provider that forwards everything but `now`, which returns `Mechanism.now() / 1000 * 1000`, as a millisecond tick would. Submit 60 rows that each have only dot 0, and print.
- *Right answer:* `:finished`, with no stall. Rule 6 of NOTES.md says that the motor is never asked to speed up faster than it can. This board does both of README.md's duties, and mechanism.stet only asks for a clock that never goes backward or wraps.
- *What it did:* The simulator panicked with "the motor stalled". With the steps recorded and not forwarded, they came 7,220, 5,216, 4,423 and 3,241 µs apart. After 4,423 the motor needs about 3,650, so that's 1.8 times its acceleration. The paper then stayed near 31 mm/s, in place of 80. A tick of 30 µs, about that of a watch crystal, also stalls it, though by much less. So do ticks of 2 and 10 µs, on 400 random rows that are 10% black.

**2. After a pause, the motor is stepped on a flat battery.**
- *Input:* Ask for a feed of 10, schedule `lid_open` after 1,000 µs, and print, which pauses. Set the battery to 5,000 mV, wait a minute, close the lid, and print.
- *Right answer:* `:paused(:battery_low)`, with the paper unmoved and 10 rows left. NOTES.md says that a battery that can't supply one dot also pauses white rows, since the motor needs it too. This one is a volt below the brownout floor. It does give that answer if the lid is open before the first `print`.
- *What it did:* It moved the paper one row and only then paused, with 9 left. A feed of 1 returns `:finished`, and never reports the battery. The same happens at 6,100 mV, after a jam, and for a black row that had all its heat before the pause. No row is lost.

### For the owner to decide
README.md or NOTES.md names these gaps, or a ticket settled them, but each could hurt a user. Slip A has the rows 0, 1, 2, each with that one dot.
1. **A slip that's split across two rolls can be reported printed.** The paper goes missing 100 µs into row 1's heat, and is back by the next `print`. If the lid was opened, the motor faulted or the battery fell to 6.1 V just before, the pause has that reason. A then ends as printed, with no spoiled copy. It's the same if the roll is changed during an overheated head's rest. In the battery's case, the board's only alarm was `paper_missing`, and it cut the burst short, but the application is never told. Should that one at least spoil the copy?
2. **Abandoning can skip an overheated head's rest.** The head reaches 75 °C in row 0 of A. After that `advance`, abandon and print, which finishes. Three seconds later a new slip prints, at 68 °C. Without the `abandon`, it's still paused then.
3. **A battery that has aged past its profile browns the terminal out.** The pack's resistance isn't measured. With 700 mΩ in the simulator and the default 500 in the Printer, one black row at 7.4 V panics with "a burst browned the terminal out". Is the default right for a tired battery?
4. **A restart can heat a dot twice.** A Printer heats dot 0 and pauses before its step. A new Printer prints dot 0 on the same line, which has then had 958 µs in place of 479.
5. **A late timer overheats dots unnoticed.** With each `wait` 20 µs late, a lone dot gets 499 µs in place of 479.

## 2027-01-08, a second review, at d6722d2
There are three more bugs. None breaks SPEC.md's three rules or loses a row, and the first needs a motor with a longer ramp than the default. The code hasn't changed, so the two above are still open.

### What I tried
It was all from separate programs that add the package, in places where the first review didn't look.
- The ticket's rule that nothing changes without a feed. 3,000 random sessions, of 414,000 rows, gave the same heat, times, statuses and outcomes here as at 73a1d2a, before feeds. They had spoiling, cancelling, abandoning, alarms, and swings of voltage and temperature.
- 30,000 profiles with numbers anywhere from 1 to 65,535, which printed 860,000 rows. There was no panic or hard stop, and just the black dots were heated.
- The motor's acceleration over many rows, by my own sums and not the simulator's, with ramps of 16 to 1,000 rows and speeds of up to 250 mm/s.
- The size of each burst on a steady, tired battery, and `Row.leftmost` against a plain loop.
- Slow sensors, a noisy battery reading, and an application that works between rows.
- 100,000 slips through one Printer, on a clock that counts from 1970, with no growth in memory. 250,000 feeds ahead of as many receipts, and cancelling those from the front, each took under 25 ms.
- The demo, the bench, NOTES.md's speeds for a slow `step`, and a caller's `stet test` and `stet release`. All were as described.

### Bugs
**1. After one late step, a motor with a long ramp is sped up faster than it can go.**
- *Input:* Give the Printer and the simulator `Motor { ramp_rows: 400 }`, and ask for five feeds of 800. Advance 1,100 rows. Have the next `step` take 5 ms, just once, and print the rest.
- *Right answer:* The paper falls to its starting speed, and takes 400 rows to get back to the top, as it did at first. That's what `ramp_rows` means, and rule 6 of NOTES.md says that the motor is never asked to speed up faster. README.md allows for late steps, and NOTES.md for a ramp of some hundreds of rows.
- *What it did:* It took 362 rows. The time between steps fell from 1,671 to 1,611 µs in 20 rows, where the motor needs 28. That's 1.4 times its acceleration, and too much to be rounding, since a punctual board's ramp is within 2% over any 20 rows. A step that's 200 µs late does the same. It's 1.9 times with a ramp of 1,000 rows, 1.14 with 200, and 1.44 with 200 and a `top_speed` of 2,000. The default motor is within 1%. The simulator reports no stall for any of these, so the tests can't see it.

**2. On a tired battery, a row's batches aren't of about equal size, and the last one's dots get too much energy.**
- *Input:* Hold the default simulator's battery at 6,580 mV, push `Row.black().leftmost(381)`, and print. Count the dots in each `latch`.
- *Right answer:* Twenty batches of 19 or 20 dots. README.md says that they're "of about equal size".
- *What it did:* It heated nineteen batches of 20 and then one of 1, for the same 596 µs. By Ohm's law the lone dot gets 137 µJ, and the others at its level get 123, so it has 11% more. An all-black row at 6,600 mV goes as eighteen of 21 and one of 6, which get 9% more. At 6,460 mV, 183 dots with none adjacent go as thirteen of 14 and one of 1, which gets 151 µJ in place of 140. README.md's limit on even energy is for a burst that's smaller than its batch, and its examples have a changing voltage. Here the batch itself is small, and nothing changes or pauses.

**3. Scheduling a long trace in the simulator takes minutes, if it's in order of time.**
- *Input:* On a new Simulator, call `schedule(1000 * (i + 1), :battery(u16(7400 + i % 7)))` for each i in `0..1_000_000`. That's a reading each millisecond, for less time than the bench's black roll takes to print.
- *Right answer:* Well under a second. Scheduling the same times with the latest first takes 0.05 s.
- *What it did:* It took 294 s, before anything was printed. 100,000 events take 1.7 s, and 250,000 take 15 s. The driver itself isn't affected.

### For the owner to decide
These are more gaps that README.md or NOTES.md names, or that follow from their rules. The slip is the demo's, which has 274 rows and ends with 40 white ones.
1. **A slip that's reported failed or cancelled may be in the customer's hand, complete.** If the paper runs out 10 rows from the end of each copy, all of its ink is printed three times, and it ends as failed. If it's cancelled during a pause in its last row, all 274 rows come out, and it ends as cancelled. Does the application take those to mean that there's no slip?
2. **Time that's spent between rows makes the paper brake hard, and the profile has no number for it.** With 1 ms of the application's work between calls of `advance`, the slip has 15 hard stops at 7.4 V, and with 0.5 ms it has one. With 0.3 ms it has none. A `temperature` that takes as long does the same. README.md only says "promptly".
3. **So does a battery that sags while printing.** In a run of rows with 114 dots, none adjacent, a fall from 7.4 to 6.7 V takes the steps from 1,859 to 2,760 µs apart in one row. A reading with 200 mV of noise gave 58 hard stops in 210 slips, and 50 mV gave 2.
4. **The row after a resumed one isn't shortened for it.** Two rows each have only dot 0. The lid opens 10 µs into the first's heat, for a second. The second is heated straight after the first has had the rest, but gets a cold dot's 479 µs, where without the pause it gets 393.
