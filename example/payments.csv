apartment,household,from,until,paid
4B,Rivera,2020-01,2020-12,1000
4B,Rivera,2021-01,2021-06,1020
4B,Rivera,2021-07,2021-12,1060
4B,Rivera,2022-01,2023-12,1170
1A,Lee,2020-01,2020-06,800
1A,Lee,2020-07,2021-03,824
1A,Okafor,2021-05,2021-12,950
1A,Okafor,2022-01,2022-03,
1A,Okafor,2022-04,2022-12,950
2C,Haddad,2022-06,2023-12,1400
