aircraft,task,other
A320,fuel,board
ATR72,fuel,board
ATR72,fuel,load
