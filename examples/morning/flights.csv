flight,aircraft,gate,due_in,actual_in,due_out
NW101,A320,A1,06:30,06:55,07:20
NW205,A320,A2,06:55,,07:45
RG310,ATR72,B1,07:00,06:56,07:35
NW117,A320,A1,07:35,,08:25
RG322,ATR72,B2,07:50,07:53,08:30
NW431,A320,A3,08:05,,08:55
NW209,A320,A2,08:10,,09:00
RG336,ATR72,B1,08:50,,09:25
