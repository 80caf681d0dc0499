# Reviews

## 2027-01-08, at 0729030
There are two bugs, both about the motor. Nothing that I tried broke SPEC.md's three rules on a board that does its duties.

### What I tried
All of it was from a separate program that adds the package, as README.md says.
- README.md's example, and feeds of -1, 0, 1, 800, 801 and both ends of Int.
- 6,000 random sessions, of 2.2 million rows, on the default printer and on others with ramps of up to 80 rows. They mixed receipts, loose rows and feeds. Half also had spoiling, cancelling, alarms, jams, and swings of voltage and temperature. Each row spelled its own number, so the paper could be checked without the project's models. Printed receipts were whole, each receipt ended once, loose rows kept their order, and the white rows added up exactly. The motor never stalled, and with nothing wrong it never braked hard.
- A receipt of 160,000 rows, spoiled with 100,000 feeds waiting, printed in 0.25 s. Cancelling the last of 160,000 receipts took 0.6 ms.
- Two troubles at once, trouble during a pause, a restart, an aged battery, a late timer and clocks with coarse ticks.

### Bugs
Each starts with a new Printer on the default simulator.

**1. The motor stalls on a board whose clock ticks more coarsely than a microsecond.**
- *Input:* Wrap the simulator in a provider that forwards everything but `now`, which returns `Mechanism.now() / 1000 * 1000`, as a millisecond tick would. Submit 60 rows that each have only dot 0, and print.
- *Right answer:* `:finished`, with no stall. Rule 6 of NOTES.md says that the motor is never asked to speed up faster than it can. This board does both of README.md's duties, and mechanism.stet only asks for a clock that never goes backward or wraps.
- *What it did:* The simulator panicked with "the motor stalled". With the steps recorded and not forwarded, they came 7,220, 5,216, 4,423 and 3,241 µs apart. After 4,423 the motor needs about 3,650, so that's 1.8 times its acceleration. The paper then stayed near 31 mm/s, in place of 80. A tick of 30 µs, about that of a watch crystal, also stalls it, though by much less. So do ticks of 2 and 10 µs, on 400 random rows that are 10% black.

**2. After a pause, the motor is stepped on a flat battery.**
- *Input:* Ask for a feed of 10, schedule `lid_open` after 1,000 µs, and print, which pauses. Set the battery to 5,000 mV, wait a minute, close the lid, and print.
- *Right answer:* `:paused(:battery_low)`, with the paper unmoved and 10 rows left. NOTES.md says that a battery that can't supply one dot also pauses white rows, since the motor needs it too. This one is a volt below the brownout floor. It does give that answer if the lid is open before the first `print`.
- *What it did:* It moved the paper one row and only then paused, with 9 left. A feed of 1 returns `:finished`, and never reports the battery. The same happens at 6,100 mV, after a jam, and for a black row that had all its heat before the pause. No row is lost.

### For the owner to decide
README.md or NOTES.md names these gaps, or a ticket settled them, but each could hurt a user. Slip A has the rows 0, 1, 2, each with that one dot.
1. **A slip that's split across two rolls can be reported printed.** The paper goes missing 100 µs into row 1's heat, and is back by the next `print`. If the lid was opened, the motor faulted or the battery fell to 6.1 V just before, the pause has that reason. A then ends as printed, with no spoiled copy. It's the same if the roll is changed during an overheated head's rest. In the battery's case, the board's only alarm was `paper_missing`, and it cut the burst short, but the application is never told. Should that one at least spoil the copy?
2. **Abandoning can skip an overheated head's rest.** The head reaches 75 °C in row 0 of A. After that `advance`, abandon and print, which finishes. Three seconds later a new slip prints, at 68 °C. Without the `abandon`, it's still paused then.
3. **A battery that has aged past its profile browns the terminal out.** The pack's resistance isn't measured. With 700 mΩ in the simulator and the default 500 in the Printer, one black row at 7.4 V panics with "a burst browned the terminal out". Is the default right for a tired battery?
4. **A restart can heat a dot twice.** A Printer heats dot 0 and pauses before its step. A new Printer prints dot 0 on the same line, which has then had 958 µs in place of 479.
5. **A late timer overheats dots unnoticed.** With each `wait` 20 µs late, a lone dot gets 499 µs in place of 479.
