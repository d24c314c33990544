# Notes

## Open questions
None.

## Rules that must always hold
1. A rounding counts only when I pass the mark in order and on the correct side, and nobody starts before the gun. A lap that I sail and then undo leaves me as I was.
2. No boat is favored. Rivals have my keys, my speed curve and the same wind.
3. Rivals choose their tacks from the wind that they meet, and always get home, without stalling or circling a buoy.
4. The gauge is honest. Away from the shore, the right trim in clean air reaches its best speed, and no trim beats that. The gauge and the fleet list show how fast a boat really moves across the chart, at the shore too.
5. When two boats meet, exactly one has to give way, and only that one is penalized.
6. Nothing moves while the game is paused.
7. The series adds up. Each race is scored once, on its last try, and a better finish never costs me points.
8. The header never tells me to go on, or to stay, when I have to go back to start.
9. The debrief adds up as printed: causes to their time, gaps to the gap in time, and legs to the time in the results.
10. Every boat is measured by one rule, on what it really sailed, however fast the clock ran.
11. The debrief changes no race and no score.
12. Going again puts the race back as it was at its first briefing. With the same keys at the same moments, another try is the very same race.
13. Going again never changes the weather or the starting places of a later race.
14. Whenever the coach offers me a tack, in any words, tacking and holding my course for 5 seconds costs me no rounding. Obeying a tip to tack never brings a tip to tack straight back.
15. The header never tells me to cross the finish line from the side where that doesn't count.
16. An unsafe tack never keeps the coach from telling me that I'm in bad air, at the shore or in irons.
17. Keys cost about the same whatever the coach is saying. No key is dropped, and no advice changes or comes late, for the sake of speed.

## Other rules that a player would notice
- At 80 by 24 or more, every briefing leaves the whole line, both ▲s and my boat in view, and the first leaves marks 1 and 2 as well. Each is whole at 60 by 16.
- The countdown is 15 seconds, and the boats draw lots for their places behind the line.
- A boat that's over the line at the gun, or misses its ends, has to go back behind it and cross again.
- The header says "Go back behind the line" whenever I'm racing, haven't started and am on the course side of the line, before the gun or after it.
- For 2 seconds after the gun, the chart shows "BACK", white on red, whenever the header says to go back, and "GO" otherwise, even if I've retired. Boats are drawn over either word.
- A rounding may be as wide as you like. Going around the wrong way has to be unwound before the mark can count.
- An extra lap of the last mark costs nothing, needn't be undone, and never counts as another mark.
- Going back around the last mark undoes one extra lap of it. The rounding goes only when there's no lap left to undo.
- Laps belong to the rounding that they follow. They protect no other, and they're still there if I round the next mark and then lose that one. The two visits to buoy 1 on Second Chance count separately.
- While I have a wrong-way turn to unwind at my next mark, nothing that I do at the last mark counts either way.
- A rival puts off a tack that would cause a foul, but risks the foul sooner than miss a line or sail far past a mark. A crowd, or a player who hounds it, can still push it outside the line, and hounding is fair tactics.
- A rival may very rarely have to retake a mark, so long as it gets home.
- The two tips to tack are "The other tack gains more" and "You can get there on the other tack". Neither comes while tacking, and holding the new course for 5 seconds, would take away a rounding, whether I leave the sail alone or keep it trimmed.
- Nor does either come if those 5 seconds would call for "You can get there" or for the same tip again. A header on the tack that gets me there doesn't hold back "You can get there".
- Once I press the tack key on a tip, neither comes for 5 seconds, however I steer or trim, unless I press that key again. A tack of my own choosing delays no tip.
- The coach's line is blank while it holds back a tip.
- The advice in bad air, at the shore and in irons leaves out its tack just when that would take away a rounding, by the same trial as the tips. It keeps its color. The quiet after a tip doesn't apply to it, and tacking on it begins none.
- A boat that touches two at once gets one penalty.
- Touching a buoy costs nothing. Boats pass through each other, and slide along the shore.
- A boat that has fouled can't foul or be fouled again for 7 seconds. The rules apply before the gun too.
- A foul just after a gybe is explained as "you've only just tacked".
- For right of way, a boat's tack is the one on its gauge, which goes by the wind at the boat. Which boat is to windward goes by the wind outside the gusts.
- A sail doesn't drive within 25° of the wind, but a boat that has stopped can still steer.
- Only the deepest shadow on a boat counts. It takes away up to 40% of the wind.
- The gauge reads over 100% while a boat coasts out of a gust or from a faster angle.
- A boat scores its place, a dead heat shares the better place, and retiring scores 7. The fewest points win. The latest race that parts two boats breaks their tie, and if none does, the player comes first and then the rivals by name.
- g works in any pause, even one while the rivals finish, and at the results and in the debrief. Elsewhere it does nothing. There's no limit on tries.
- Going again from the results or the debrief takes back every boat's score for that race at once, even if it had decided the series. The next try counts, better or worse.
- The pause line and the bottom row are whole at 60 columns, with all of their keys.
- A race has no time limit, and no rival is ever retired for being slow. Once the player has finished or retired, the rivals sail on at a faster clock.
- A boat leaves the water when it finishes.
- A terminal that's slow to draw skips frames, and the race keeps real time. It makes up at most 0.3 seconds in a frame, so it waits while the program is suspended.
- The race waits while the terminal is smaller than 60 by 16. q quits there at once, and the other keys still work.
- In the debrief, a start or a rounding happens at the end of the tick (0.05 seconds) in which the boat crossed. A finish happens at the time in the results, and the rest of that tick doesn't count.
- A tick is measured by the air that drove the boat through it, and by the heading that the boat had turned to.
- A cause that's halfway between two tenths is rounded away from zero. Route takes up the rounding, so it can be slightly negative.
- Losing a rounding reopens its leg, which takes all the causes and track since. If I then retire, that leg isn't one that I completed.
- Rivals in a dead heat come in the debrief in the order of their names.
- Tracks begin at the gun, so I have none if I retire before it.
- Where the two tracks run together, their colors take turns. The line and the marks are drawn over both.
- The debrief has its chart on any terminal of 24 rows or more, and the rest of it is whole at 60 by 16.
- An hour adrift neither slows the game nor spoils the debrief's table.
- Nothing is saved between runs.
