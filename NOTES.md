# Notes

## Rules that always hold
1. No burst heats more dots than the battery voltage that was just measured allows.
2. Every black dot gets one whole heating, apart from the rounding that README.md gives, whatever pauses and changes of voltage or temperature come between. A finished dot is never heated again.
3. A white dot gets no heat.
4. The heaters are off whenever the paper is missing, the motor has faulted or the lid is open.
5. A pause never loses, repeats or shifts a row, and an overheated head rests until it has cooled. The one exception is a spoiled copy, whose rows that haven't begun are dropped, and whose receipt starts again.
6. The motor is never asked to speed up faster than it can, over one row or many, on any clock that the profile allows. It slows down ahead of heavy rows.
7. Every receipt ends at most once, and all have ended when printing finishes.
8. A receipt is reported printed exactly when an unspoiled, uncancelled copy has come out whole, in order, with nothing between its rows.
9. Cancelling or spoiling one receipt never drops, repeats or reorders anything else in the queue.
10. The rules for heat, battery, alarms and rests hold for every row, including gaps, headings and feeds.
11. Submitting, cancelling, spoiling, collecting and asking for a feed never touch the board.
12. Unless it's abandoned, each feed that's accepted adds exactly its rows to the paper, once, and they get no heat.
13. No copy or loose row begins while a feed is waiting.
14. A low battery never hides an alarm, and the paper never restarts on a battery that reads too low for one dot.

## Other rules
- A resumed row carries on with the batch that was interrupted. Its other dots aren't sorted again, even if they've cooled.
- Warmth is judged for a whole row at once, and not for each batch. At 6.4 V a black row takes over 20 ms and counts as cold when it ends, so a dot right below its last batch isn't shortened for it.
- On a new roll, a row that has begun carries on from the dot where it stopped. So the new roll may start with part of one row of a spoiled copy.
- A row begins once the alarms, the head and the battery have been found fit for it, just before its first burst is latched. So a copy can be spoiled before any of its dots has had heat.
- Only a pause that's reported as `paper_missing` spoils a copy. The board reports one alarm at a time, so if the paper is gone and back while it reports `lid_open`, or between calls, the application has to call `spoil`.
- A copy that the application spoils counts toward the three, like one that ran out of paper.
- Every fresh copy has the heading once. Without a heading, it's the same as the first copy.
- A receipt that's cancelled or abandoned reports the copies that were spoiled before that.
- Abandoning drops a gap or a feed that's due or partly fed, apart from a row that has begun. It keeps the outcomes that haven't been collected. Numbers carry on after it.
- A new Printer, as after a restart, knows nothing of an old one's receipts, rest or half-printed row. It prints at 69 °C, and doesn't feed first.
- An alarm, `battery_low`, `too_cold` or an abandoned receipt stops the paper without a ramp. It starts again from its lowest speed. Cancelling or spoiling may slow it without a ramp too.
- A board that's late at every step prints more slowly, since its next step might be on time. With the default motor, a `step` that takes 20 µs allows 79 mm/s, and one that takes 100 µs allows 49. A motor with a longer ramp loses more.
- On a coarse clock a step can come up to three ticks late. The paper still slows down ahead of heavy rows and stops, but less evenly, and the simulator may count that among its hard stops.
- A new Printer's first row goes at the lowest speed, since the motor may just have been stepped.
- Braking begins 3 °C below the pause temperature for any motor. A ramp of some hundreds of rows may not be over in time, and the paper then stops without the rest of it.
- The board clears its own alarms, including a motor fault. A step that faulted is tried again, and its row isn't heated again.
- A battery that can't supply one dot also pauses white rows, and resumed rows that have had all their heat, since the motor needs it too. Alarms and the head's temperature are reported first.
- A head that reads below -40 °C pauses as `too_cold`, since a loose thermistor reads that way and would hide overheating.
- A head that's too hot when printing stops, for any reason, begins a rest. The alarm or `:finished` is reported first, and `overheated` when there's next a row to print.
- If cancelling or abandoning empties the queue between two rows, the head is read by the call that stops the paper. One that has fallen below its pause temperature by then doesn't rest, so make that call promptly.
- The queue has no limit, and outcomes are kept until they're collected.
