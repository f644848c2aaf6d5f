apartment,household,month,amount,note
4B,Rivera,2022-09,500,after the union's letter
1A,Lee,2021-04,100,with the deposit
