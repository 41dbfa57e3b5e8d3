id,plate,zone,issued,offense
C101,KJT4821,101,2027-01-07 10:20,EXPIRED
C102,RBO5107,101,2027-01-07 11:05,NOPAY
C103,MVX2946,102,2027-01-07 13:40,NOPAY
C104,TDN7730,101,2027-01-07 09:15,NOPAY
C105,WPA6412,101,2027-01-07 14:30,NOPAY
C106,HGF3358,102,2027-01-07 15:10,NOPAY
C107,YEC9024,102,2027-01-07 12:00,HYDRANT
C108,NUH1187,101,2027-01-07 11:45,EXPIRED
C109,FXR8863,103,2027-01-07 16:25,EXPIRED
C110,CAM5590,900,2027-01-07 08:50,NOPAY
