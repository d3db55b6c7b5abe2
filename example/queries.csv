query,reach,offset,within
estuary,mouth,0,
ford,long,5,2
