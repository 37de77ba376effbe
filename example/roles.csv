role,needed,days,first,last
Baker,2,Mon-Sat,,
Counter,1,Mon-Sat,,
Driver,1,Mon-Fri,,
Keyholder,1,Mon-Sat,,
Counter,1,Fri-Sat,2027-08-06,2027-08-07
