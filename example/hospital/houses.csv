house
North
Pen
