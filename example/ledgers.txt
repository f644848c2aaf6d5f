Apartment 4B, household Rivera (amounts for each month)
From     Until    Months        Paid         Low        High    Definite    Possible
2020-01  2020-12      12     1000.00     1000.00     1000.00        0.00        0.00
2021-01  2021-06       6     1020.00     1020.00     1020.00        0.00        0.00
2021-07  2021-12       6     1060.00     1060.00     1060.00        0.00        0.00
2022-01  2022-06       6     1170.00     1060.00     1111.00       59.00       51.00
2022-07  2022-12       6     1170.00     1020.00     1071.00       99.00       51.00
2023-01  2023-12      12     1170.00     1020.00     1113.84       56.16       93.84
Definite overcharge in all: 1621.92
Possible overcharge besides, depending on missing papers: 1738.08
Missing document that matters most: any rent notices for 2022-01 to 2022-12
By itself it could settle: 1248.48

Apartment 1A, household Lee (amounts for each month)
From     Until    Months        Paid         Low        High    Definite    Possible
2020-01  2020-06       6      800.00      800.00      800.00        0.00        0.00
2020-07  2021-03       9      824.00      800.00      800.00       24.00        0.00
Definite overcharge in all: 216.00
Possible overcharge besides, depending on missing papers: 0.00
No missing document would change these totals.

Apartment 1A, household Okafor (amounts for each month)
From     Until    Months        Paid         Low        High    Definite    Possible
2021-05  2021-12       8      950.00      800.00      896.00       54.00       96.00
2022-01  2022-03       3     unknown      800.00      896.00        0.00        0.00
2022-04  2022-12       9      950.00      800.00      896.00       54.00       96.00
Definite overcharge in all: 918.00
Possible overcharge besides, depending on missing papers: 1632.00
Missing document that matters most: the lease that began in 2021-05
By itself it could settle: 1632.00

Apartment 2C, household Haddad (amounts for each month)
From     Until    Months        Paid         Low        High    Definite    Possible
2022-06  2023-12      19     1400.00        0.00    no limit        0.00     1400.00
Definite overcharge in all: 0.00
Possible overcharge besides, depending on missing papers: 26600.00
Missing document that matters most: the registration or order that fixes the rent for 2022-06
By itself it could settle: 26600.00

