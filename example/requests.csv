name,first,last,received
Amara,2027-07-05,2027-07-16,2027-03-01
Dev,2027-07-12,2027-07-24,2027-03-04
Elin,2027-07-05,2027-07-10,2027-03-15
Ben,2027-07-15,2027-07-27,2027-03-22
Carmen,2027-07-26,2027-08-06,2027-04-02
Femi,2027-07-29,2027-08-14,2027-04-09
Grace,2027-08-02,2027-08-11,2027-04-20
Hugo,2027-07-08,2027-07-17,2027-05-03
