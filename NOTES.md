# Notes

## Rules that always hold
They hold for every row, including gaps, headings and feeds.

1. No burst heats more dots than the battery voltage that was just measured allows, and the paper never restarts on a battery that reads too low for one dot.
2. Every black dot gets one whole heating, apart from the rounding that README.md gives, whatever pauses and changes of voltage or temperature come between. A white dot, or one that's finished, gets no heat.
3. The heaters are off whenever the paper is missing, the motor has faulted or the lid is open. A low battery never hides one of those alarms.
4. An overheated head rests until it has cooled.
5. The motor is never asked to speed up faster than it can, over one row or many, on any clock that the profile allows. It slows down ahead of heavy rows.
6. Pausing, spoiling and cancelling never lose, repeat, reorder or shift a row. The one exception is the receipt that's spoiled or cancelled: its rows that haven't begun are dropped, and a spoiled one starts again unless it has failed.
7. Every receipt ends at most once, and all have ended when printing finishes. It's reported printed exactly when an unspoiled, uncancelled copy has come out whole, in order, with nothing between its rows.
8. Unless it's abandoned, each feed that's accepted adds exactly its white rows to the paper, once. No copy or loose row begins while one is waiting.
9. Only `print` and `advance` touch the board.

## Other rules
### Rows and pauses
- A row begins once the alarms, the head and the battery have been found fit for it, just before its first burst is latched. So a copy can be spoiled before any of its dots has had heat.
- If several things are wrong when a row is begun or resumed, an alarm is reported first, then the head's temperature, and then the battery.
- A resumed row carries on with the batch that was interrupted. Its other dots aren't sorted again, even if they've cooled. That's so on a new roll too, which may therefore start with part of one row of a spoiled copy.
- The board clears its own alarms, including a motor fault. A step that faulted is tried again.
- A battery that can't supply one dot also pauses white rows, and resumed rows that have had all their heat, since the motor needs it too.
- A new Printer's first row goes at the lowest speed, since the motor may just have been stepped.

### The head's temperature
- A head that reads below -40 °C pauses as `too_cold`, since a loose thermistor reads that way and would hide overheating.
- A head that's too hot when the paper is stopped, for any reason, begins a rest. The alarm or `:finished` is reported first, and `overheated` when there's next a row to print. If cancelling or abandoning empties the queue, it's the next call that stops the paper, so make it promptly: a head that has fallen below its pause temperature by then doesn't rest.

### Receipts
- A receipt that's cancelled or abandoned reports the copies that were spoiled before that.
- Abandoning drops a gap or a feed that's due or partly fed, apart from a row that has begun.
