reach,from,to,length
head,spring,split,10
long,split,join,7
short,split,jion,3
mouth,join,sea,5
