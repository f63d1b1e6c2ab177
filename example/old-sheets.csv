id,cause
S001,BRO
S002,BRO
S003,PNE
S004,PNE
S005,DEM
S006,BRO
S007,SEP
S008,BRO
S009,HEP
S010,SEP
S011,PNE
S012,PNE
S013,DEM
S014,BRO
S015,BRO
S016,BRO
S017,DEM
S018,BRO
S019,BRO
S020,PNE
S021,PNE
S022,PNE
S023,BRO
S024,PNE
S025,PNE
S027,TB
S028,BRO
S029,HEP
S030,PNE
S031,DEM
S032,PNE
S033,PNE
S034,DEM
S035,BRO
S036,PNE
S037,MAT
S038,DEM
S039,PNE
S040,DEM
S041,DEM
S042,DEM
S043,PNE
S044,PNE
S045,DEM
S046,BRO
S047,PNE
S048,DEM
S049,PNE
S050,PNE
S051,SEP
S052,PNE
S053,PNE
S054,TB
S055,BRO
S056,SEP
S057,PNE
S058,BRO
S059,MAT
S060,PNE
S061,PNE
S062,SEP
S063,PNE
S064,PNE
S065,BRO
S066,PNE
S067,BRO
S068,TB
S069,BRO
S070,DEM
S071,TB
S072,PNE
S073,PNE
S074,PNE
S075,PNE
S076,PNE
S077,PNE
S078,SEP
S079,SEP
S080,BRO
S081,DEM
S082,TB
S083,TB
S084,SEP
S085,PNE
S086,DEM
S087,BRO
S088,SEP
S089,SEP
S090,PNE
S091,SEP
S092,PNE
S093,PNE
S094,DEM
S095,PNE
S096,HEP
S097,PNE
S098,HEP
S099,PNE
S100,DEM
S101,DEM
S102,BRO
S103,DEM
S104,BRO
S105,PNE
S106,DEM
S107,DEM
S108,PNE
