flock,medicine,first_dose,last_dose
Sick,Wormer,2026-03-02,2026-03-04
