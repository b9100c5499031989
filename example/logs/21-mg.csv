seconds,km
0.0,0
35.6,0.5
73.2,1
111.2,1.5
148.8,2
186.3,2.5
224.1,3
260.7,3.5
300.0,4
337.4,4.5
375.4,5
425.3,5.5
475.0,6
524.0,6.5
573.2,7
623.0,7.5
673.4,8
707.3,8.5
741.0,9
773.9,9.5
807.9,10
843.1,10.5
942.6,12
974.4,12.5
1008.6,13
1041.7,13.5
1075.2,14
