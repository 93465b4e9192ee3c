break,start,end
Coffee,2027-01-04 13:30,2027-01-04 13:40
