100.0362 12.00336
100.0613 11.99959
100.0864 12.00316
100.1115 11.99890
100.1366 12.00138
100.1617 12.01304
100.1868 12.01122
100.2119 12.01126
100.2370 12.01187
100.2621 11.99722
100.2872 11.99663
100.3123 11.99583
101.0310 11.99801
101.0561 12.00793
101.0812 12.00015
101.1063 11.99313
101.1314 11.99829
101.1565 12.00453
101.1816 11.99646
101.2067 11.99938
101.2318 12.00191
101.2569 12.00195
101.2820 11.99955
101.3071 11.99724
102.0258 11.99929
102.0509 12.00293
102.0760 12.00415
102.1011 11.99783
102.1262 11.99743
102.1513 12.00086
102.1764 11.99157
102.2015 11.99760
102.2266 11.99715
102.2517 12.00501
102.2768 12.00236
102.3019 12.00035
103.0155 12.00121
103.0406 11.99659
103.0657 11.99538
103.0908 11.99798
103.1159 12.00007
103.1410 12.00052
103.1661 11.99792
103.1912 12.00317
103.2163 11.99678
103.2414 12.00181
103.2665 11.99898
103.2916 12.00344
104.0613 12.00070
104.0864 12.00000
104.1115 12.00943
104.1366 12.00903
104.1617 12.01354
104.1868 12.00916
104.2119 12.00465
104.2370 12.00117
104.2621 12.00231
104.2872 11.99832
104.3123 12.00806
104.3374 12.00056
105.0783 12.00337
105.1034 12.00498
105.1285 11.99979
105.1536 11.99851
105.1787 11.99862
105.2038 11.99908
105.2289 11.99545
105.2540 11.99974
105.2791 11.99861
105.3042 12.00078
105.3293 12.00300
105.3544 12.00716
106.0765 11.99735
106.1016 11.99619
106.1267 12.00007
106.1518 11.99796
106.1769 11.99604
106.2020 11.99972
106.2271 11.99867
106.2522 12.00074
106.2773 11.99806
106.3024 11.99742
106.3275 11.99647
106.3526 11.99913
107.0730 12.00089
107.0981 11.99978
107.1232 11.99788
107.1483 11.99959
107.1734 12.00369
107.1985 12.00645
107.2236 12.00152
107.2487 12.00003
107.2738 11.99928
107.2989 11.99670
107.3240 11.99874
107.3491 11.99898
108.0434 11.99871
108.0685 12.00202
108.0936 12.00594
108.1187 12.01543
108.1438 12.01306
108.1689 12.00995
108.1940 11.99807
108.2191 11.99558
108.2442 11.99704
108.2693 12.00576
108.2944 11.99912
108.3195 11.99668
109.0022 12.00092
109.0273 11.99744
109.0524 11.99908
109.0775 11.99909
109.1026 11.99723
109.1277 12.00012
109.1528 12.00403
109.1779 11.99997
109.2030 12.00429
109.2281 11.99924
109.2532 12.00379
109.2783 12.00006
110.0080 12.00326
110.0331 12.00359
110.0582 12.00046
110.0833 12.00279
110.1084 12.00575
110.1335 11.99862
110.1586 12.00015
110.1837 12.00106
110.2088 12.00102
110.2339 11.99828
110.2590 12.00080
110.2841 12.00321
111.0391 11.99939
111.0642 11.99647
111.0893 12.00091
111.1144 12.00452
111.1395 11.99942
111.1646 11.99679
111.1897 12.00079
111.2148 12.00077
111.2399 11.99943
111.2650 12.00040
111.2901 12.00130
111.3152 12.00130
112.0956 12.01175
112.1207 12.01309
112.1458 12.00631
112.1709 12.00014
112.1960 11.99708
112.2211 12.00382
112.2462 12.00346
112.2713 12.00411
112.2964 11.99663
112.3215 12.00198
112.3466 12.00438
112.3717 12.00387
112.6600 12.01988
112.6680 12.02394
112.6760 12.02392
112.6840 12.02223
112.6920 12.02234
112.7000 12.02273
112.7080 12.02369
112.7160 12.02304
113.0511 11.99916
113.0762 11.99580
113.1013 12.00302
113.1264 11.99582
113.1515 12.00009
113.1766 12.00711
113.2017 11.99946
113.2268 11.99956
113.2519 11.99522
113.2770 12.00221
113.3021 11.99404
113.3272 12.00010
114.0953 11.99883
114.1204 11.99827
114.1455 12.00417
114.1706 12.00358
114.1957 11.99416
114.2208 11.99468
114.2459 11.99972
114.2710 11.99782
114.2961 12.00190
114.3212 11.99920
114.3463 11.99889
114.3714 11.99929
115.0033 11.99713
115.0284 11.99602
115.0535 11.99895
115.0786 12.00552
115.1037 12.00474
115.1288 11.99730
115.1539 11.99513
115.1790 11.99569
115.2041 12.00141
115.2292 11.99911
115.2543 12.00159
115.2794 11.99857
116.0743 12.01134
116.0994 11.99957
116.1245 11.99953
116.1496 11.99876
116.1747 11.99681
116.1998 12.00101
116.2249 11.99909
116.2500 12.00428
116.2751 12.00451
116.3002 11.99724
116.3253 12.00092
116.3504 12.00032
117.0994 12.00276
117.1245 11.99616
117.1496 12.00726
117.1747 11.99585
117.1998 11.99945
117.2249 11.99904
117.2500 11.99683
117.2751 11.99913
117.3002 11.99795
117.3253 12.01384
117.3504 12.00925
117.3755 12.01168
118.0966 11.99666
118.1217 11.99414
118.1468 11.99854
118.1719 11.99596
118.1970 12.00656
118.2221 12.00572
118.2472 12.00534
118.2723 11.99672
118.2974 11.99340
118.3225 11.99779
118.3476 12.00402
118.3727 12.00047
119.0969 12.00176
119.1220 11.99587
119.1471 12.00237
119.1722 12.00143
119.1973 11.99792
119.2224 11.99726
119.2475 12.00092
119.2726 11.99563
119.2977 12.00113
119.3228 11.99927
119.3479 12.00274
119.3730 12.00689
120.0617 12.00082
120.0868 11.99736
120.1119 11.99660
120.1370 12.00093
120.1621 12.00020
120.1872 12.00127
120.2123 11.99731
120.2374 12.00636
120.2625 12.00019
120.2876 11.99722
120.3127 12.00474
120.3378 12.00654
121.0786 11.99841
121.1037 11.99978
121.1288 11.99748
121.1539 12.00213
121.1790 11.99660
121.2041 12.00104
121.2292 11.99883
121.2543 12.00197
121.2794 12.00728
121.3045 12.01174
121.3296 12.00873
121.3547 12.01086
122.0082 12.00716
122.0333 11.99601
122.0584 11.99268
122.0835 12.00135
122.1086 12.00470
122.1337 11.99698
122.1588 12.00027
122.1839 12.00616
122.2090 11.99397
122.2341 12.00119
122.2592 11.99974
122.2843 12.00284
123.0170 12.00235
123.0421 11.99867
123.0672 11.99997
123.0923 12.00191
123.1174 11.99845
123.1425 11.99497
123.1676 11.99868
123.1927 11.99967
123.2178 11.99935
123.2429 12.00000
123.2680 11.99565
123.2931 11.99690
