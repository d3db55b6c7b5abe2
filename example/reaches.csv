reach,from,to,length
head,spring,split,10
long,split,join,7
short,split,join,3
mouth,join,sea,5
