// The keys of some races that several tests sail. Each is for the first race of one seed.
import ./game { Script }

// With seed 303, these keys lay mark 1 on starboard tack.
pub const beat_to_mark_1: Script = [(0s - 5s, "www"), (13s, " "), (46s, " ")]

// These go on around it, and bring the player to mark 2 in a crowd, soon after 2:00.
pub const run_to_mark_2: Script = beat_to_mark_1
  + [(58s, "aaaaaasss"), (59s, "aaaaaass"), (60s, "aaaaaass"), (61s, "aaaaaas"), (102s, "aaa")]

// These go on around mark 2, which counts at 2:02.3.
pub const rounding_in_a_crowd: Script =
  run_to_mark_2 + [(118s, "aaaaw"), (120s, "aaaaaaw"), (121s, "aaaaaaww"), (122s, "aaaaaww")]

// With seed 1012, these keys round mark 2 a little wide, at 3:02.3.
pub const wide_rounding: Script = [(0s - 5s, "www")]
  + [18s, 44s, 62s, 83s].map(moment => (moment, Text(" ")))
  + [84s, 87s, 88s, 91s, 168s, 179s, 181s, 182s].map(moment => (moment, "a".repeat(6)))
