window 30
keep 60
workers ann,bo

100 display d1
102 display d2 delay 40     # arrives after its click
104 display d3

110 click c1 d1
112 click c2 d2
115 click c3 d9             # there's no such display
150 click c4 d3             # 46 ticks after its display

108 workers cy click-lag 25 # the displays switch at 108, and the clicks at 133
109 cut ann cy for 60       # ann's handovers are held up
120 workers bo,cy
125 crash cy for 15
