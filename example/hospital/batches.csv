house,collected,laid_from
Pen,2026-03-03,
North,2026-03-09,
North,2026-03-10,
North,2026-03-16,2026-03-15
