unit,kind,base,start,end
Truck1,fuel truck,A1,,
