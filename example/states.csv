time,station,state
2027-01-04 13:00:00,Load,working
2027-01-04 13:00:00,Weld,waiting
2027-01-04 13:00:00,Pack,waiting
2027-01-04 13:02:00,Weld,working
2027-01-04 13:05:00,Pack,working
2027-01-04 13:10:00,Load,blocked
2027-01-04 13:12:30,Pack,waiting
2027-01-04 13:18:00,Load,working
2027-01-04 13:20:00,Pack,working
2027-01-04 13:26:00,Load,blocked
2027-01-04 13:30:00,Weld,waiting
2027-01-04 13:30:00,Pack,waiting
2027-01-04 13:40:00,Weld,working
2027-01-04 13:45:00,Load,working
2027-01-04 13:50:00,Weld,down
2027-01-04 13:55:00,Load,blocked
2027-01-04 13:56:00,Weld,working
2027-01-04 14:00:00,Pack,working
2027-01-04 14:05:00,Load,working
2027-01-04 14:10:00,Pack,waiting
2027-01-04 14:15:00,Load,blocked
2027-01-04 14:20:00,Weld,changeover
2027-01-04 14:24:00,Weld,working
2027-01-04 14:25:00,Load,working
2027-01-04 14:26:00,Pack,working
2027-01-04 14:32:00,Weld,blocked
2027-01-04 14:35:00,Load,blocked
2027-01-04 14:40:00,Weld,working
2027-01-04 14:42:00,Load,unlogged
2027-01-04 14:45:00,Load,working
2027-01-04 14:50:00,Weld,blocked
2027-01-04 14:53:00,Load,blocked
2027-01-04 15:00:00,Load,unlogged
2027-01-04 15:00:00,Weld,unlogged
2027-01-04 15:00:00,Pack,unlogged
