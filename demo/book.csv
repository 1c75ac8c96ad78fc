id,seller,buyer,units,product,delivery
T1,Alder,Birch,100,Brent,2027-06
T2,Birch,Cedar,60,Brent,2027-06
T3,Cedar,Alder,80,Brent,2027-06
T4,Birch,Dogwood,100,Brent,2027-06
T5,Dogwood,Alder,70,Brent,2027-06
T6,Alder,Elm,40,Copper,2027-09
T7,Elm,Alder,40,Copper,2027-09
T8,Elm,Birch,40,Copper,2027-09
T9,Birch,Alder,40,Copper,2027-09
T10,Fir,Gum,25,Wheat,2027-03
T11,Gum,Fir,25,Wheat,2027-03
T12,Gum,Birch,25,Wheat,2027-03
T13,Birch,Fir,30,Wheat,2027-03
T14,Dogwood,Cedar,10,Brent,2027-12
