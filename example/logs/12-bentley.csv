seconds,km
0.0,0
38.4,0.5
75.9,1
113.0,1.5
152.0,2
189.3,2.5
228.4,3
265.8,3.5
303.8,4
340.9,4.5
378.1,5
429.6,5.5
480.9,6
532.9,6.5
581.1,7
633.0,7.5
683.3,8
716.8,8.5
749.6,9
785.0,9.5
819.4,10
853.1,10.5
886.0,11
919.1,11.5
953.1,12
985.9,12.5
1020.2,13
1054.2,13.5
1088.2,14
