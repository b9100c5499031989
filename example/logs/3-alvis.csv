seconds,km
0.0,0
38.3,0.5
74.9,1
112.8,1.5
148.9,2
186.4,2.5
226.0,3
262.7,3.5
300.3,4
338.3,4.5
374.1,5
424.1,5.5
489.9,6
540.1,6.5
589.3,7
624.3,7.5
674.3,8
708.8,8.5
742.0,9
850.1,9.5
883.0,10
916.3,10.5
949.6,11
982.8,11.5
1016.2,12
1049.6,12.5
1082.9,13
1116.7,13.5
1150.1,14
