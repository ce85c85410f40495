house,collected,laid_from
North,2026-03-01,
South,2026-03-06,
South,2026-03-07,
North,2026-03-10,
North,2026-03-13,2026-03-12
South,2026-03-15,
South,2026-03-16,
