id,seller,buyer,units,product
T1,Alder,Birch,100,Brent
T2,Birch,Cedar,100,Brent
T3,Cedar,Alder,100,Brent
T4,Birch,Dogwood,60,Brent
T5,Dogwood,Alder,80,Brent
