year,cause,deaths
1999,A15,581
1999,A41,1342
1999,B15,409
1999,J12,5902
1999,J40,4933
1999,F01,5841
1999,O00,28
