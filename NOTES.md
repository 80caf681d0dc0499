# Notes

## Rules that always hold
1. No burst heats more dots than the battery voltage that was just measured allows.
2. Every black dot gets one whole heating, apart from the rounding that README.md gives, whatever pauses and changes of voltage or temperature come between. A finished dot is never heated again.
3. A white dot gets no heat.
4. The heaters are off whenever the paper is missing, the motor has faulted or the lid is open.
5. A pause never loses, repeats or shifts a row, and an overheated head rests until it has cooled.
6. The motor is never asked to speed up faster than it can, and slows down ahead of heavy rows.

## Other rules
- A resumed row carries on with the batch that was interrupted. Its other dots aren't sorted again, even if they've cooled.
- Warmth is judged for a whole row at once, and not for each batch. At 6.4 V a black row takes over 20 ms and counts as cold when it ends, so a dot right below its last batch isn't shortened for it.
- On a new roll, printing carries on from the dot where it stopped. An application that wants a fresh copy calls `abandon`, and pushes the receipt again.
- A new Printer, as after a restart, knows nothing of an old one's rest or half-printed row. It prints at 69 °C, and doesn't feed first.
- An alarm, `battery_low`, `too_cold` or an abandoned receipt stops the paper without a ramp. It starts again from its lowest speed.
- A board that's late at every step prints more slowly, since its next step might be on time. With the default motor, a `step` that takes 20 µs allows 79 mm/s, and one that takes 100 µs allows 49. A motor with a longer ramp loses more.
- A new Printer's first row goes at the lowest speed, since the motor may just have been stepped.
- Braking begins 3 °C below the pause temperature for any motor. A ramp of some hundreds of rows may not be over in time, and the paper then stops without the rest of it.
- The board clears its own alarms, including a motor fault. A step that faulted is tried again, and its row isn't heated again.
- A battery that can't supply one dot also pauses white rows, since the motor needs it too.
- A head that reads below -40 °C pauses as `too_cold`, since a loose thermistor reads that way and would hide overheating.
- A head that's too hot when printing stops, for any reason, begins a rest. The alarm or `:finished` is reported first, and `overheated` when there's next a row to print.
- With nothing queued, `print` returns `:finished` without reading the sensors.
- The queue has no limit.
