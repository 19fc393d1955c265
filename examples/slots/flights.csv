flight,aircraft,gate,due_in,actual_in,due_out,slot
RG101,ATR72,A1,06:00,,06:30,06:50
RG207,ATR72,A1,06:35,,07:05,
RG310,ATR72,A2,07:00,,07:30,
