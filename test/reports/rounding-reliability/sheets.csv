taker,version,1,2,3,4,5,6,site,team
Zoé,A,A,B,A,B,B,A,"Laval, QC",Ventes
Luc,A,A,B,A,B,B,A,"""",""""
Eve,A,A,B,A,A,B,B,"Laval,",Achats
Léo,A,A,B,B,B,B,B,Laval,", nuit"
Ana,A,B,B,A,B,B,B,;,;
Sam,A,B,B,A,A,B,A,,
