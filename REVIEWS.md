# Reviews

## 2027-01-07, at 5fde14b
**No bug was found.**

### What was tried
- **Rivals.** About 63,000 races on the three courses, with the player retired, adrift, racing, parked by a mark, parked on the line, or hounding one rival. Every rival got home, and none stalled, circled a buoy, went around one the wrong way or lost a rounding. The slowest, a hounded Eli, took 4:24.
- **A wild player.** 3,600 tries that mixed racing, random keys, circling marks both ways and retiring, at random sizes of screen. They had 786 lost roundings and 1,735 wrong-way turns. Nothing panicked, the debrief's causes added up to its time for every rival and leg, and g always gave the first briefing back.
- **The built program, in tmux.** It kept real time at 80 by 24, 300 by 80 and 600 by 160, and at the first two with a key held down. Shrinking the terminal in a race, Ctrl-Z and `fg`, pasted text, no color, the most negative seed and bad arguments did no harm.

### For the owner to decide
Each of these was seen, and could be what you want.
1. **q ends the whole series at once, even in a race.** It's beside a and w, which steer and trim, and nothing is saved. r and g wait for a pause so that a stray key can't end a race. Should q?
2. **The gauge shows full speed for a boat that the shore has stopped.** With `--seed 7`, press Enter, then ↑ three times at "Gun in 9", and nothing more. At 1:21 the boat is stuck in the southwest corner, with "98% 8.9/9.1 kn" on the gauge, and it's still there at 2:06. The coach and the fleet list do say that it's ashore, unless it hasn't started. The claim on `Boat.sail` leaves the shore out.
3. **Two boats can show the same time and score different points.** With `--seed 30`, retire at once: Eli and Dee both have 2:23.7, and score 3 and 4. Places go by the exact time, but the screen makes it look like a dead heat, which would share the better place.
4. **Keys still work while the terminal is too small to show the race.** Shrink it to 40 by 10 in the countdown, and press w three times and space. When it's enlarged, the sail is in and the boat tacks. In a pause, those keys do nothing.

One gap that you've already settled is as NOTES.md says: with a wrong-way turn to unwind at mark 2, a boat can go back around mark 1, keep that rounding and finish. It's much the longer way, so it gains nothing.
