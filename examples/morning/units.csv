unit,kind,base,start,end
Ramp1,ramp crew,Depot,05:00,08:30
Ramp1,ramp crew,Depot,09:00,13:00
Ramp2,ramp crew,Depot,05:00,13:00
Ramp3,ramp crew,Depot,07:00,15:00
Clean1,cleaning crew,Depot,05:00,13:00
Clean2,cleaning crew,Depot,07:00,15:00
Loader1,loader,Depot,,
Loader2,loader,Depot,,
Truck1,fuel truck,Fuel farm,,
