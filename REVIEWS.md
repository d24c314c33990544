# Reviews

## 2027-01-07, at 5fde14b
**No bug was found.**

### What was tried
- **Rivals.** About 63,000 races on the three courses, with the player retired, adrift, racing, parked by a mark, parked on the line, or hounding one rival. Every rival got home, and none stalled, circled a buoy, went around one the wrong way or lost a rounding. The slowest, a hounded Eli, took 4:24.
- **A wild player.** 3,600 tries that mixed racing, random keys, circling marks both ways and retiring, at random sizes of screen. They had 786 lost roundings and 1,735 wrong-way turns. Nothing panicked, the debrief's causes added up to its time for every rival and leg, and g always gave the first briefing back.
- **The built program, in tmux.** It kept real time at 80 by 24, 300 by 80 and 600 by 160, and at the first two with a key held down. Shrinking the terminal in a race, Ctrl-Z and `fg`, pasted text, no color, the most negative seed and bad arguments did no harm.

### For the owner to decide
Each of these was seen, and could be what you want.
1. **q ends the whole series at once, even in a race.** It's beside a and w, which steer and trim, and nothing is saved. r and g wait for a pause so that a stray key can't end a race. Should q?
2. **The gauge shows full speed for a boat that the shore has stopped.** With `--seed 7`, press Enter, then ↑ three times at "Gun in 9", and nothing more. At 1:21 the boat is stuck in the southwest corner, with "98% 8.9/9.1 kn" on the gauge, and it's still there at 2:06. The coach and the fleet list do say that it's ashore, unless it hasn't started. The claim on `Boat.sail` leaves the shore out.
3. **Two boats can show the same time and score different points.** With `--seed 30`, retire at once: Eli and Dee both have 2:23.7, and score 3 and 4. Places go by the exact time, but the screen makes it look like a dead heat, which would share the better place.
4. **Keys still work while the terminal is too small to show the race.** Shrink it to 40 by 10 in the countdown, and press w three times and space. When it's enlarged, the sail is in and the boat tacks. In a pause, those keys do nothing.

One gap that you've already settled is as NOTES.md says: with a wrong-way turn to unwind at mark 2, a boat can go back around mark 1, keep that rounding and finish. It's much the longer way, so it gains nothing.

## 2027-01-07, at 6051428
**Two bugs were found, both in the coach's advice to tack.** Each was seen in the built program, in tmux at 80 by 24.

### Bugs
Press each key just as the header's clock turns to the time that's given. A script is the surest way, since being a few tenths of a second late changes the race.

1. **Just after a mark, the coach advises a tack that takes the rounding away.**
   - Input: `--seed 1012`, Enter, and w three times at "Gun in 5". Space at 0:18, 0:44, 1:02 and 1:23. Then a six times at each of 1:24, 1:27, 1:28, 1:31, 2:48, 2:59, 3:01 and 3:02. At 3:02.3 mark 2 counts, and the coach says "The wind has swung against you. The other tack gains more." Press space at 3:02.6.
   - Right answer: no advice to tack until that would keep the rounding. The tack gains nothing here, and a player who does as they're told shouldn't lose a mark for it. Without that last space, the rounding stands.
   - What it did: the boat sails back around the buoy, and at 3:04.5 the header goes from "Cross the finish line" back to "Leave mark 2 to port (left)". The coach never says that the mark was lost.
   - How often: in 44 of 900 races, for a player who steers as the coach says, and so rounds a little wide. It was at mark 2 of Up and Back, and at mark 3 of the other two courses. Each time, holding the course would have kept the rounding. It never happened to a player who steers as tightly as a rival.
2. **The coach says to tack, and then to tack straight back.**
   - Input: `--seed 303`, Enter, and w three times at "Gun in 5". Space at 0:13 and 0:46. From 0:53.1 the coach says "The wind has swung against you. The other tack gains more." Press space at 0:53.6.
   - Right answer: one tip or the other, and not both. README.md says that the advice "never says to tack and then to tack straight back", and each tack costs speed.
   - What it did: at 0:53.9, before the bow has even passed through the wind, it says "You can get there on the other tack. Press space.", and it keeps that up until 0:56. Obeying at 0:54.6 leaves the boat on its first tack, at 5.6 knots where it had 8.5.
   - How often: the second tip came within 1.5 seconds of the tack in 68 of those 900 races. With a rival's way of steering, obeying one of the race's tips would have brought it in 194 of 3,000. The two tips also come in the other order, and "Press space" can follow itself.

### What was tried
- **Doing as the coach says,** which the last review left out. About 7,000 races on the three courses, among the real rivals, by three kinds of player: one who obeys the coach, one who presses keys only once a second, and one who steers like a rival. When the coach said to tack, a copy of the race did so and sailed on.
- **A whole series in the built program at 60 by 16,** retiring from each race. The cards, the pause line, the bottom row and the debrief were whole, and the times and totals were those of the ticket's cases 1 and 2.
- **Odd terminals and keys.** `TERM=dumb`, the C locale, sizes of 1 by 1 and 0 by 0, a terminal that hangs up, piped input, Esc, function keys, bytes that aren't UTF-8, the keypad's Enter, Caps Lock in the kitty protocol and 6,000 keys at once did no harm.

### For the owner to decide
Both were seen by running the game's code without a terminal.
1. **The header says "Cross the finish line" to a player for whom crossing it won't count.** On Up and Back, round both marks, pass north of the line's end, and come back to cross it eastward. Nothing happens, and the header doesn't change. The line counts only westward there and on The Triangle, and only eastward on Second Chance. The briefing says just "Finish across the same line", and neither README.md nor NOTES.md gives a direction. Should the header say to go back, as it does at the start?
2. **A foul after a gybe is explained as "you've only just tacked".** README.md's rule covers both, but the coach names only a tack, and the briefing says only "tacking". On a dead run, one press of ← or → can be that gybe.
