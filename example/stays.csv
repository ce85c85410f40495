flock,house,moved_in,moved_out
Reds,North,2026-01-05,2026-03-07
Reds,South,2026-03-07,
Whites,South,2026-01-05,
Browns,North,2026-03-12,
