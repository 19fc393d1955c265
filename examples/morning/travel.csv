from,to,minutes
A1,A2,2
A2,A3,2
A3,B1,4
B1,B2,2
Depot,A2,3
Depot,B1,4
Fuel farm,A1,8
