gauge,flow
weir,12
mill,5
bridge,12.8
