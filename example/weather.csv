date,rain_mm,et0_mm
2027-04-01,0,3.7
2027-04-02,0,3.6
2027-04-03,9,2.4
2027-04-04,4.5,2.3
2027-04-05,0,3.7
2027-04-06,0,4.1
2027-04-07,0,4.7
2027-04-08,0,4.6
2027-04-09,0,4.6
2027-04-10,0,4.1
2027-04-11,0,4.4
2027-04-12,0,4.2
2027-04-13,0,4.2
2027-04-14,0,4.2
2027-04-15,0,4.3
2027-04-16,0,5.1
2027-04-17,6,3.0
2027-04-18,0,5.0
2027-04-19,0,5.1
2027-04-20,0,4.5
2027-04-21,0,4.7
2027-04-22,0,5.0
2027-04-23,0,5.2
2027-04-24,0,5.3
2027-04-25,0,5.4
2027-04-26,0,4.7
2027-04-27,0,5.2
2027-04-28,0,5.3
2027-04-29,0,5.2
2027-04-30,0,4.9
2027-05-01,0,5.3
2027-05-02,0,4.9
2027-05-03,0,5.8
2027-05-04,0,5.8
2027-05-05,0,5.5
2027-05-06,0,5.3
2027-05-07,0,5.9
2027-05-08,7.5,3.4
2027-05-09,0,6.0
2027-05-10,0,6.0
2027-05-11,0,5.7
2027-05-12,0,5.6
2027-05-13,0,5.9
2027-05-14,0,5.7
2027-05-15,0,5.5
2027-05-16,0,5.7
2027-05-17,0,6.2
2027-05-18,0,5.5
2027-05-19,0,5.5
2027-05-20,0,6.2
2027-05-21,0,5.8
2027-05-22,0,6.1
2027-05-23,0,6.1
2027-05-24,0,6.0
2027-05-25,0,6.7
2027-05-26,2,3.6
2027-05-27,0,6.2
2027-05-28,0,6.0
2027-05-29,0,6.5
2027-05-30,0,6.1
2027-05-31,0,6.2
2027-06-01,0,6.7
2027-06-02,0,6.3
2027-06-03,0,6.5
2027-06-04,0,6.9
2027-06-05,0,6.1
2027-06-06,0,6.1
2027-06-07,0,6.3
2027-06-08,0,6.9
2027-06-09,0,6.7
2027-06-10,0,6.4
2027-06-11,0,6.5
2027-06-12,0,6.4
2027-06-13,0,6.7
2027-06-14,0,6.3
2027-06-15,0,6.9
2027-06-16,0,7.2
2027-06-17,0,7.2
2027-06-18,0,7.0
2027-06-19,0,7.3
2027-06-20,0,6.4
2027-06-21,0,6.6
2027-06-22,0,7.3
2027-06-23,0,7.2
2027-06-24,0,6.8
2027-06-25,0,7.3
2027-06-26,0,7.0
2027-06-27,0,7.2
2027-06-28,0,6.7
2027-06-29,0,6.6
2027-06-30,0,6.9
2027-07-01,0,6.6
2027-07-02,0,6.9
2027-07-03,0,7.4
2027-07-04,0,6.8
2027-07-05,0,6.5
2027-07-06,0,6.5
2027-07-07,0,6.7
2027-07-08,0,7.3
2027-07-09,0,6.9
2027-07-10,0,6.8
2027-07-11,0,6.6
2027-07-12,0,7.5
2027-07-13,0,6.9
2027-07-14,0,6.7
2027-07-15,0,6.6
2027-07-16,0,6.5
2027-07-17,0,6.7
2027-07-18,0,7.2
2027-07-19,0,6.6
2027-07-20,0,6.5
2027-07-21,0,7.0
2027-07-22,0,6.7
2027-07-23,0,7.4
2027-07-24,0,6.6
2027-07-25,0,7.0
2027-07-26,0,7.2
2027-07-27,0,6.8
2027-07-28,0,7.4
2027-07-29,0,6.9
2027-07-30,0,6.6
2027-07-31,0,6.8
2027-08-01,0,6.4
2027-08-02,0,6.7
2027-08-03,0,6.5
2027-08-04,0,7.2
2027-08-05,0,7.1
2027-08-06,0,6.7
2027-08-07,0,6.3
2027-08-08,0,6.5
2027-08-09,0,6.4
2027-08-10,0,6.4
2027-08-11,0,6.4
2027-08-12,0,7.0
2027-08-13,0,6.2
2027-08-14,0,6.1
2027-08-15,0,7.0
2027-08-16,0,6.6
2027-08-17,0,7.0
2027-08-18,0,6.4
2027-08-19,0,6.8
2027-08-20,0,6.6
2027-08-21,0,6.7
2027-08-22,0,6.6
2027-08-23,0,6.3
2027-08-24,0,5.9
2027-08-25,0,6.0
2027-08-26,0,6.6
2027-08-27,0,6.6
2027-08-28,0,6.6
2027-08-29,3,3.6
2027-08-30,0,6.3
2027-08-31,0,6.4
2027-09-01,0,6.2
2027-09-02,0,6.3
2027-09-03,0,6.0
2027-09-04,0,6.1
2027-09-05,0,6.1
2027-09-06,0,5.6
2027-09-07,0,6.2
2027-09-08,0,6.2
2027-09-09,0,5.3
2027-09-10,0,6.2
2027-09-11,0,6.1
2027-09-12,0,5.8
2027-09-13,0,5.1
2027-09-14,0,5.9
2027-09-15,0,5.1
2027-09-16,0,5.9
2027-09-17,5,3.3
2027-09-18,0,4.9
2027-09-19,0,5.0
2027-09-20,0,5.4
2027-09-21,0,5.3
2027-09-22,0,5.4
2027-09-23,0,5.6
2027-09-24,0,4.8
2027-09-25,0,4.6
2027-09-26,0,5.5
2027-09-27,0,4.5
2027-09-28,0,5.3
2027-09-29,0,4.5
2027-09-30,0,5.2
2027-10-01,0,5.1
2027-10-02,0,5.1
2027-10-03,0,4.8
2027-10-04,0,5.1
2027-10-05,0,4.3
2027-10-06,0,4.8
2027-10-07,0,4.4
2027-10-08,0,4.9
2027-10-09,8,2.8
2027-10-10,0,4.4
2027-10-11,0,4.4
2027-10-12,0,3.8
2027-10-13,0,3.8
2027-10-14,0,4.3
2027-10-15,0,4.2
2027-10-16,0,4.5
2027-10-17,0,4.2
2027-10-18,0,3.7
2027-10-19,0,3.9
2027-10-20,0,4.2
2027-10-21,0,3.9
2027-10-22,0,3.4
2027-10-23,14,2.5
2027-10-24,6.5,2.5
2027-10-25,0,3.3
2027-10-26,0,3.7
2027-10-27,0,3.5
2027-10-28,0,3.9
2027-10-29,0,3.4
2027-10-30,0,3.3
2027-10-31,0,3.5
