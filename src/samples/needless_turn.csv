date,rain_mm,et0_mm
2027-07-01,0,9.209
2027-07-02,0,8.971
2027-07-03,0,8.78
2027-07-04,0,9.212
2027-07-05,0,7.371
2027-07-06,0,0.526
2027-07-07,0,5.772
2027-07-08,0,9.318
2027-07-09,0,8.951
2027-07-10,0,5.504
2027-07-11,17.726,9.027
2027-07-12,0,10.681
2027-07-13,0,2.914
2027-07-14,0,7.157
2027-07-15,14.141,4.591
2027-07-16,0,1.717
2027-07-17,0,3.687
2027-07-18,0,9.056
