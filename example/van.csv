part,quantity
LOCK,1
AID,1
OIL,2
FILTER,1
FUSE,3
