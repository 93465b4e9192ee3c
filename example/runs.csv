product,start,end
Hinge,2027-01-04 13:00,2027-01-04 14:20
Bracket,2027-01-04 14:20,2027-01-04 15:00
