aircraft,task,minutes,needs,after
A320,deplane,8,,
A320,unload,12,ramp crew + loader,
A320,clean,14,cleaning crew,deplane
A320,fuel,18,fuel truck,deplane
A320,load,15,ramp crew + loader,unload
A320,board,18,,clean
A320,close up,3,,board + load + fuel
ATR72,deplane,5,,
ATR72,unload,7,ramp crew,
ATR72,clean,8,cleaning crew,deplane
ATR72,fuel,10,fuel truck,deplane
ATR72,load,8,ramp crew,unload
ATR72,board,10,,clean
ATR72,close up,2,,board + load + fuel
