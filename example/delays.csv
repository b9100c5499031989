ticket,car,km,seconds,decision,reason
T1,3-alvis,9.2,75,approved,level crossing (from the marshal)
T1,3-alvis,9.2,75,approved,level crossing (from the crew)
T2,7-riley,3.1,25,rejected,missed a turning
