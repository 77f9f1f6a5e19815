offer;name;deal;products;stores;from;to
101;Sucos leve 3 pague 2;3 for 2;7891000000011 7891000000028 7891000000035;all;01/03/2027;14/03/2027
102;Semana da uva;10% off;7891000000028;2;08/03/2027;21/03/2027
103;Café do mês;15% off;7891000000042;all;01/03/2027;31/03/2027
104;Café relâmpago;R$ 13,99;7891000000042;1;06/03/2027;07/03/2027
