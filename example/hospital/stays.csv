flock,house,moved_in,moved_out
Reds,North,2026-01-05,
Sick,Pen,2026-03-02,2026-03-10
