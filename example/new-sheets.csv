id,cause
S001,J12
S002,J40
S003,A41
S004,J12
S005,F01
S006,J40
S007,A41
S008,J40
S009,B15
S010,A41
S011,F01
S012,F01
S013,F01
S014,J40
S015,J40
S016,J40
S017,F01
S018,J40
S019,J40
S020,J12
S021,J12
S022,J12
S023,J40
S024,J12
S025,J12
S026,F01
S027,A15
S028,J40
S029,B15
S030,J12
S031,F01
S032,J12
S033,J12
S034,F01
S035,J40
S036,J12
S037,O00
S038,F01
S039,J12
S040,F01
S041,F01
S042,F01
S043,J12
S044,J12
S045,F01
S046,J40
S047,J40
S048,F01
S049,J12
S050,J40
S051,A41
S052,F01
S053,J12
S054,A15
S055,J40
S056,A41
S057,J12
S058,J40
S059,O00
S060,J12
S061,F01
S062,A41
S063,J12
S064,J12
S065,J40
S066,J12
S067,J40
S068,A15
S069,J40
S070,F01
S071,A15
S072,F01
S073,J12
S074,J40
S075,J12
S077,J12
S078,A41
S079,A41
S080,J40
S081,F01
S082,A15
S083,A15
S084,A41
S085,J12
S086,F01
S087,J40
S088,A41
S089,A41
S091,A41
S092,J12
S093,F01
S094,F01
S095,F01
S096,B15
S097,J12
S098,B15
S099,J12
S100,F01
S101,F01
S102,J40
S103,F01
S104,J40
S105,J12
S106,F01
S107,F01
S108,F01
