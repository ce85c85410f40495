flock,medicine,first_dose,last_dose
Reds,Wormer,2026-03-02,2026-03-04
Reds,Tonic,2026-03-06,2026-03-06
