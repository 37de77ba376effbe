name,skills,works,allowance
Amara,Baker; Keyholder,Mon-Fri,15
Ben,Baker; Driver,Tue-Sat,12
Carmen,Counter; Keyholder,Mon-Fri,14
Dev,Counter; Driver; Baker,Mon-Sat,16
Elin,Counter,Mon-Wed Sat,8
Femi,Driver; Counter,Mon Thu-Sat,6
Grace,Baker; Counter; Keyholder,Mon-Wed Fri-Sat,15
Hugo,Counter; Keyholder,Thu-Sat,9
