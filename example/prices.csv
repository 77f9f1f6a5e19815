store;product;name;price
1;7891000000011;Suco de laranja 1L;6,00
1;7891000000028;Suco de uva 1L;8,00
1;7891000000035;Suco de manga 1L;7,00
1;7891000000042;Café 500g;18,90
2;7891000000011;Suco de laranja 1L;6,00
2;7891000000028;Suco de uva 1L;8,00
2;7891000000035;Suco de manga 1L;7,00
2;7891000000042;Café 500g;18,90
