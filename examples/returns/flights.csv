flight,aircraft,gate,due_in,actual_in,due_out,previous,away
RG310,ATR72,A2,05:55,,06:35,,
RG101,ATR72,A1,06:00,,06:30,,
RG103,ATR72,A1,08:00,,08:30,RG101,
RG105,ATR72,A2,10:00,,10:30,RG103,80
