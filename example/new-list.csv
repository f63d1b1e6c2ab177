code,title,parent,was
A,Infections,,
A15,Tuberculosis,A,TB
A41,Sepsis,A,SEP
B15,Hepatitis,A,HEP
J,Respiratory diseases,,
J12,Pneumonia,J,PNE
J40,Bronchitis,J,BRO
F01,Dementia,,DEM
O00,Maternal causes,,MAT
