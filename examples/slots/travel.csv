from,to,minutes
A1,A2,0
