feature,kind,length,width,depth,notes
F101,pit,1.1,0.9,0.35,
F102,pit,0.8,0.8,0.3,
F103,pit,1.2,1,0.5,charcoal in the fill
F104,pit,0.9,0.7,0.25,
F105,pit,1,1,0.4,
F106,pit,1.3,0.8,0.45,
F107,pit,0.7,0.7,0.2,
F108,pit,1,0.9,0.4,
F109,pit,1.1,1.1,0.3,cuts F108
F110,pit,1.6,1.5,0.9,
F111,pit,1.8,1.4,1.1,
F112,pit,1.8,1.6,1.5,"storage pit, stepped for access"
F201,ditch,31.5,1.3,0.6,enclosure
F202,ditch,17.5,1.1,0.55,
F203,gully,9,0.7,0.4,
F301,layer,6,4.5,0.15,
F401,posthole,0.6,0.6,0.4,
F402,well,2.2,2.2,4.5,stone lined
F501,grave,1.9,0.6,0.7,
