year,month,start
1440,1,2018-09-11
1440,2,2018-10-11
1440,3,2018-11-09
1440,4,2018-12-09
1440,5,2019-01-07
1440,6,2019-02-06
1440,7,2019-03-07
1440,8,2019-04-06
1440,9,2019-05-05
1440,10,2019-06-04
1440,11,2019-07-03
1440,12,2019-08-02
1441,1,2019-09-01
1441,2,2019-10-01
1441,3,2019-10-30
1441,4,2019-11-29
1441,5,2019-12-28
1441,6,2020-01-27
1441,7,2020-02-25
1441,8,2020-03-26
1441,9,2020-04-24
1441,10,2020-05-24
1441,11,2020-06-22
1441,12,2020-07-22
1442,1,2020-08-20
1442,2,2020-09-19
1442,3,2020-10-18
1442,4,2020-11-17
1442,5,2020-12-16
1442,6,2021-01-15
1442,7,2021-02-13
1442,8,2021-03-15
1442,9,2021-04-13
1442,10,2021-05-13
1442,11,2021-06-11
1442,12,2021-07-11
1443,1,2021-08-09
1443,2,2021-09-08
1443,3,2021-10-07
1443,4,2021-11-06
1443,5,2021-12-05
1443,6,2022-01-04
1443,7,2022-02-02
1443,8,2022-03-04
1443,9,2022-04-02
1443,10,2022-05-02
1443,11,2022-05-31
1443,12,2022-06-30
1444,1,2022-07-30
1444,2,2022-08-29
1444,3,2022-09-27
1444,4,2022-10-27
1444,5,2022-11-25
1444,6,2022-12-25
1444,7,2023-01-23
1444,8,2023-02-22
1444,9,2023-03-23
1444,10,2023-04-22
1444,11,2023-05-21
1444,12,2023-06-20
1445,1,2023-07-19
1445,2,2023-08-18
1445,3,2023-09-16
1445,4,2023-10-16
1445,5,2023-11-14
1445,6,2023-12-14
1445,7,2024-01-12
1445,8,2024-02-11
1445,9,2024-03-11
1445,10,2024-04-10
1445,11,2024-05-09
1445,12,2024-06-08
1446,1,2024-07-07
1446,2,2024-08-06
1446,3,2024-09-04
1446,4,2024-10-04
1446,5,2024-11-02
1446,6,2024-12-02
1446,7,2024-12-31
1446,8,2025-01-30
1446,9,2025-02-28
1446,10,2025-03-30
1446,11,2025-04-28
1446,12,2025-05-28
1447,1,2025-06-27
