shift,start,end
Day,2027-01-04 13:00,2027-01-04 14:00
Evening,2027-01-04 14:00,2027-01-04 15:00
