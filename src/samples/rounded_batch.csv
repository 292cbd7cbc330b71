date,rain_mm,et0_mm
2027-07-01,0,2.199
2027-07-02,0,11.288
2027-07-03,1.113,10.166
2027-07-04,0,2.733
2027-07-05,0.531,4.41
2027-07-06,0,7.866
2027-07-07,1.102,8.004
2027-07-08,0,7.321
2027-07-09,0,4.176
2027-07-10,0,11.906
2027-07-11,0,9.631
2027-07-12,1.218,11.956
2027-07-13,0,4.632
2027-07-14,0,7.319
2027-07-15,0,9.251
2027-07-16,0,10.323
2027-07-17,0.085,11.347
2027-07-18,0,5.405
