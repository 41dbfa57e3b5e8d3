plate,zone,seen
HGF3385,102,2027-01-07 15:08
