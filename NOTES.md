# Notes

## Rules that must always hold
1. A rounding counts only when I pass the mark in order and on the correct side, and nobody starts before the gun. A lap that I sail and then undo leaves me as I was.
2. No boat is favored. Rivals have my keys, my speed curve and the same wind.
3. Rivals choose their tacks from the wind that they meet, and always get home, without stalling or circling a buoy.
4. The gauge is honest. Away from the shore, the right trim in clean air reaches its best speed, and no trim beats that. The gauge and the fleet list show how fast a boat really moves across the chart, at the shore too.
5. When two boats meet, exactly one has to give way, and only that one is penalized.
6. Nothing moves while the game is paused.
7. The series adds up. Each race is scored once, on its last try, and a better finish never costs me points.
8. The header never tells me to go on, or to stay, when I have to go back to start, nor to cross the finish line from the side where that doesn't count.
9. The debrief measures every boat by one rule, on what it really sailed, however fast the clock ran. It adds up as printed: causes to their time, gaps to the gap in time, and legs to the time in the results. It changes no race and no score.
10. Going again puts the race back as it was at its first briefing, so that the same keys at the same moments give the very same race. It never changes the weather or the starting places of a later race.
11. Whenever the coach offers me a tack, in any words, tacking and holding my course for 5 seconds costs me no rounding. Obeying a tip to tack never brings a tip to tack straight back. An unsafe tack never keeps the coach from telling me that I'm in bad air, at the shore or in irons.
12. Keys cost about the same whatever the coach is saying. No key is dropped, and no advice changes or comes late, for the sake of speed.

## Other rules that a player would notice
**The course**
- The boats draw lots for their places behind the line.
- The header says "Go back behind the line" whenever I'm racing, haven't started and am on the course side, even before the gun.
- `BACK` is white on red, and gives way to `GO` if I retire. Boats are drawn over either word.
- Turns around a mark are counted for each rounding, so the two visits to buoy 1 on Second Chance count separately. A rounding may be as wide as I like. An extra lap costs nothing, needn't be undone and never counts as another mark. It protects only the rounding that it follows, and is still there if I round the next mark and then lose that one.
- Touching a buoy costs nothing. Boats pass through each other, slide along the shore, and leave the water when they finish.
- A race has no time limit, and no rival is ever retired for being slow. Once I've finished or retired, the rivals sail on at a faster clock.

**Sailing**
- A sail doesn't drive within 25° of the wind, but a boat that has stopped can still steer.
- A shadow takes away up to 40% of the wind.
- The gauge reads over 100% while a boat coasts out of a gust or from a faster angle.
- A rival puts off a tack that would cause a foul, but risks the foul sooner than miss a line or sail far past a mark. A crowd, or a player who hounds it, can still push it outside the line, and hounding is fair tactics. Very rarely, it has to retake a mark.

**Fouls**
- The rules apply before the gun too. A boat that touches two at once gets one penalty, and one that has fouled can't foul or be fouled again for 7 seconds.
- A boat's tack is the one on its gauge, which goes by the wind at the boat. Which boat is to windward goes by the wind outside the gusts.
- A foul just after a gybe is explained as "you've only just tacked".

**The coach**
- The coach tries a tack for 5 seconds before it offers one, both with the sail left alone and kept trimmed. If either trial loses a rounding, the advice in bad air, at the shore or in irons leaves out its tack, in the same color, and a tip is held back, which leaves the line blank. A tip is also held back if either trial calls for "You can get there" or for the same tip again, but not for a header on the tack that gets me there. Once I press the tack key on a tip, no tip comes for 5 seconds, however I steer or trim, unless I press that key again. No other tack begins that quiet, and it silences nothing but the tips.

**Scores**
- A dead heat shares the better place. In the series, the latest race that parts two boats breaks their tie, and if none does, I come first and then the rivals by name.
- Going again from the results or the debrief takes back every boat's score for that race at once, even if it had decided the series.
- Nothing is saved between runs.

**The debrief**
- A start or a rounding happens at the end of the tick (0.05 seconds) in which the boat crossed. A finish happens at the time in the results, and the rest of that tick doesn't count. A tick is measured by the air that drove the boat through it, and by the heading that the boat had turned to.
- A cause that's halfway between two tenths is rounded away from zero. Route takes up the rounding, so it can be slightly negative.
- Losing a rounding reopens its leg, which takes all the causes and track since. If I then retire, that leg isn't one that I completed.
- Rivals in a dead heat come in the order of their names.
- Tracks begin at the gun, so I have none if I retire before it. Where the two run together, their colors take turns. The line and the marks are drawn over both.

**The terminal**
- The later briefings are whole at 60 by 16, as the first is.
- The race waits while the program is suspended. It also waits while the terminal is smaller than 60 by 16, though the keys still work there.
