store;date;items;advertised
1;06/03/2027;2x7891000000011 1x7891000000028 1x7891000000042;27,99
