apartment,household,overcharged,refunded,out_of_time,interest,definite_claim,possible_claim,can_wait,missing_document,could_settle,unknown_months
4B,Rivera,1621.92,500.00,0.00,90.38,1212.30,1867.95,19,any rent notices for 2022-01 to 2022-12,1354.48,0
1A,Lee,216.00,100.00,44.00,14.76,86.76,0.00,0,,,0
1A,Okafor,918.00,0.00,0.00,130.41,1048.41,1863.84,4,the lease that began in 2021-05,1863.84,3
2C,Haddad,0.00,0.00,0.00,0.00,0.00,28497.00,,the registration or order that fixes the rent for 2022-06,28497.00,0
