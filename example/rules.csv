starts,cap_percent,notice_days,vacancy_percent,charge_limit,charge_months,look_back_months,interest_percent
2020-01,3,30,10,55,24,24,6
2021-01,2,30,10,55,24,24,6
2022-01,5,60,10,55,24,24,6
2023-01,4,60,0,55,24,36,9
