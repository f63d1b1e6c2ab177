code,title,parent
INF,Infections,
TB,Tuberculosis,INF
SEP,Septicemia,INF
HEP,Hepatitis,INF
RES,Respiratory diseases,
PNE,Pneumonia,RES
BRO,Bronchitis,RES
DEM,Dementia,
MAT,Maternal causes,
