part,name,weight_kg,value,required
LOCK,Lockout kit,1.2,45,1
AID,First aid kit,0.8,25,1
OIL,"Hydraulic oil, 5 l",4.5,30,
FILTER,Hydraulic filter,0.9,22,
PUMP,Gear pump,9,420,
HOSE,Pressure hose,1.5,38,
BELT,Drive belt,0.6,28,
TENS,Belt tensioner,1.4,65,
RELAY,Contactor,0.4,48,
FUSE,Fuse,0.02,2.50,2
