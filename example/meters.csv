id,source,plate,zone,start,end
M1,meter,KJT4821,101,2027-01-07 09:00,2027-01-07 10:00
M2,meter,RB05107,101,2027-01-07 10:30,2027-01-07 11:30
M3,meter,HGF3385,102,2027-01-07 14:45,2027-01-07 15:45
M4,meter,YEC9024,102,2027-01-07 11:30,2027-01-07 12:30
M5,meter,FXR8863,103,2027-01-07 14:00,2027-01-07 16:00
