# Notes

## Open questions for the owner
- **Which mechanism is it?** SPEC.md names none. The driver assumes the usual handheld one: 58 mm paper, 384 dots, 8 rows to the millimeter and one motor step to a row. The default numbers for the head, the battery and the motor are typical ones, and need replacing from the real data sheets.
- **How soon is "off whenever"?** Software can't act before it's told. The driver needs the board to wake it when the paper runs out, the lid opens or the motor faults, and switches the heaters off as its next act. On a real board they stay on for that wake-up time, unless the board also gates the strobe.
- **Can the board time a burst exactly?** The driver takes `:elapsed` at its word. A timer that's 20 µs late adds that to each burst unnoticed, so a dot that's in two gets 471 µs in place of 431. Only a strobe that's ended by hardware makes "exactly" true.
- **Should heating times be worked out for each batch?** They're fixed when a row begins, and its warmth fades from then. Working them out as each batch begins would mend the three cases below, but a dot's time would then depend on its place in the row's order and on any pause.
  - At 6.4 V a black row takes 21 ms, and counts as cold when it ends. A dot right below its last batch gets a cold dot's whole 606 µs.
  - A row that begins at 6.25 V, pauses for the battery and resumes at 8.4 V gives its remaining dots 1.8 times their energy. Check that against the head's limit.
  - A row that resumes after the head has cooled keeps its shortened times, such as 274 µs in place of 415, and may be pale. The next row isn't shortened for it.
- **Does the measured voltage already include the terminal's own load?** Heating times assume that it does. The dot limit and the simulator assume that it doesn't, and take off the sag from `reserved_milliamps`. If they're right, a cold dot at 7.4 V gets 133 µJ in place of 140, and its time should allow for that sag too.
- **Should a receipt start again on a new roll?** The driver carries on from the dot where it stopped. Only the application knows whether a second copy of a payment slip is allowed.
- **Should a rest outlast its Printer?** A new Printer, as after a restart, doesn't know that the head was resting or that a row was half printed. It still pauses at 70 °C, but prints at 69 °C. It could instead always wait for 55 °C and feed a row first, which would also delay a head that had never overheated.

## Rules that always hold
1. No burst heats more dots than the battery voltage that was just measured allows.
2. Every black dot gets its calculated heating time exactly, however often printing is interrupted.
3. A white dot gets no heat.
4. The heaters are off whenever the paper is missing, the motor has faulted or the lid is open.
5. A pause never loses, repeats or shifts a row, and an overheated head rests until it has cooled.
6. The motor is never asked to speed up faster than it can, and slows down ahead of heavy rows.

## Other rules
- A row's heating times are fixed when it begins. If the battery weakens or printing pauses partway through, its bursts get smaller or later, but its times don't change.
- An alarm, `battery_low`, `too_cold` or an abandoned receipt stops the paper without a ramp. It starts again from its lowest speed.
- A board that's late at every step prints more slowly, since its next step might be on time. With the default motor, a `step` that takes 20 µs allows 79 mm/s, and one that takes 100 µs allows 49. A motor with a longer ramp loses more.
- A new Printer's first row goes at the lowest speed, since the motor may just have been stepped.
- Braking begins 3 °C below the pause temperature for any motor. A ramp of some hundreds of rows may not be over in time, and the paper then stops without the rest of it.
- The board clears its own alarms, including a motor fault. A step that faulted is tried again, and its row isn't heated again.
- A battery that can't supply one dot also pauses white rows, since the motor needs it too.
- A head that reads below -40 °C pauses as `too_cold`, since a loose thermistor reads that way and would hide overheating.
- A head that's too hot when printing stops, for any reason, begins a rest. The alarm or `:finished` is reported first, and `overheated` when there's next a row to print.
- With nothing queued, `print` returns `:finished` without reading the sensors.
- The queue has no limit.
