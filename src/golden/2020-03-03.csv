name,id,day

5'10",2,Tue
Bo,7,Wed
"Ng, ""Al""
Jr",1,Tue
Renée,3,Tue
"open,5,Tue
Bo,6,Tue