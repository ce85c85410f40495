house
North
South
off farm
