aircraft,task,minutes,needs,after
ATR72,fuel,20,fuel truck,
ATR72,board,10,,fuel
