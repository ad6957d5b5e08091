=IF(AND(B2>100,OR(C2="A (web)",C2="B"),LEN(TRIM(D2))>0),ROUND(E2*0.8,2),IF(ISNA(VLOOKUP(A2,'Stock (Q1)'!A:D,4,FALSE),"none",IFERROR(INDEX(P:P,MATCH(MID(A2,2,3),Q:Q,0)),SUMIFS(Sales[Net (£)],T:T,A2)/COUNT(S:S)*(1+G2)))))
