# Notes

## Open questions
None. SPEC.md leaves the curve, the courses and the right-of-way rules to the builder.

## Rules that must always hold
1. A rounding counts only when I pass the mark in order and on the correct side, and nobody starts before the gun.
2. No boat is favored. Rivals have my keys, my speed curve and the same wind.
3. Rivals choose their tacks from the wind that they meet, and always get home, without stalling or circling a buoy.
4. The gauge is honest. The right trim in clean air reaches its best speed, and no trim beats that.
5. When two boats meet, exactly one has to give way, and only that one is penalized.
6. Nothing moves while the game is paused.
7. The series adds up. Each race is scored once, and a better finish never costs me points.
