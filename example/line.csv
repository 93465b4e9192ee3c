station
Load
Weld
Pack
