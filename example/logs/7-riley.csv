seconds,km
0.0,0
37.1,0.5
75.2,1
112.5,1.5
150.3,2
187.9,2.5
225.6,3
285.6,3.5
315.0,4
345.0,4.5
377.0,5
424.5,5.5
475.8,6
525.4,6.5
575.9,7
626.3,7.5
676.2,8
709.1,8.5
741.6,9
774.5,9.5
808.6,10
842.4,10.5
875.3,11
908.6,11.5
942.3,12
974.6,12.5
1008.6,13
1042.2,13.5
1074.9,14
