first;second;gives_way
101;102;102
