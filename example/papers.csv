apartment,paper,from,until,amount,served,note
4B,base,2020-01,,1000,,registration
4B,statement,2020-01,2021-12,,,kept everything until the flood
4B,notice,2021-01,,1020,2020-11-20,
4B,charge,2021-07,2022-06,40,,new boiler
1A,base,2020-01,,800,,
1A,notice,2020-07,,824,2020-06-20,only 11 days ahead
1A,statement,2020-01,2022-12,,,
