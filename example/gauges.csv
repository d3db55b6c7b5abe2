gauge,reach,offset
weir,head,1
mill,long,6
bridge,mouth,2.5
