id,source,plate,zone,start,end
P1,phone,KJT-4821,101,2027-01-07T15:50:00Z,2027-01-07T16:50:00Z
P2,phone,mvx 2964,102,2027-01-07T19:00:00Z,2027-01-07T20:00:00Z
P3,phone,TDN7730,102,2027-01-07T15:00:00Z,2027-01-07T16:00:00Z
P4,phone,WPA6142,102,2027-01-07T20:00:00Z,2027-01-07T21:00:00Z
P5,phone,NUH1187,101,2027-01-07T15:00:00Z,2027-01-07T17:00:00Z
P6,phone,NUH1187,101,2027-01-07T17:00:00Z,2027-01-07T19:00:00Z
