junction
sea
