Order,Customer,Tracking,Shipped,Closed
1001,"Doe, Jane",1Z999AA10123456784,2026-12-27,2027-01-05
1002,Al Roe,9400 1000 0000 0000 0000 06,2027-01-04,
1003,Bo Poe,15501234567890,2026-12-30,
1004,Cy Loe,9.4001E+21,2027-01-04,
