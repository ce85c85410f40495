medicine,withdrawal_days
Wormer,10
Tonic,2
