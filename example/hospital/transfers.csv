from_flock,to_flock,date,birds
Reds,Sick,2026-03-02,some
Sick,Reds,2026-03-10,all
