date,name,workplace
2027-07-14,Town fair,open
2027-08-02,Summer bank holiday,closed
