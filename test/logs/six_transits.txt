100.0463 0.99885
100.0714 1.00117
100.0965 1.00023
100.1216 0.99975
100.1467 0.99359
100.1718 0.98989
100.1969 0.99333
100.2220 0.99185
100.2471 0.98936
100.2722 0.99942
100.2973 0.99661
100.3224 1.00322
101.0452 0.99973
101.0703 0.99827
101.0954 1.00011
101.1205 1.00145
101.1456 0.99320
101.1707 0.99973
101.1958 0.99564
101.2209 0.99722
101.2460 0.99630
101.2711 1.00332
101.2962 1.00200
101.3213 1.00148
102.0674 0.98952
102.0925 0.99690
102.1176 1.00201
102.1427 1.00124
102.1678 1.00061
102.1929 1.00236
102.2180 1.00073
102.2431 0.99814
102.2682 1.00466
102.2933 0.99596
102.3184 1.00276
102.3435 1.00099
103.0492 1.00312
103.0743 1.00046
103.0994 1.00122
103.1245 0.99919
103.1496 0.99875
103.1747 0.99913
103.1998 0.99439
103.2249 0.99698
103.2500 1.00011
103.2751 1.00037
103.3002 1.00323
103.3253 1.00187
104.0017 1.00303
104.0268 1.00179
104.0519 1.00275
104.0770 0.99851
104.1021 0.99657
104.1272 1.00256
104.1523 1.00329
104.1774 1.00219
104.2025 1.00192
104.2276 1.00363
104.2527 1.00097
104.2778 0.99974
105.0555 0.99866
105.0806 0.99894
105.1057 0.99888
105.1308 1.00968
105.1559 1.00153
105.1810 0.99998
105.2061 0.99797
105.2312 0.99292
105.2563 1.00034
105.2814 1.00411
105.3065 1.00276
105.3316 1.00076
106.0674 0.99563
106.0925 0.99722
106.1176 1.00237
106.1427 1.00144
106.1678 1.00261
106.1929 0.99700
106.2180 0.99710
106.2431 1.00092
106.2682 1.00391
106.2933 0.99966
106.3184 1.00534
106.3435 1.00062
107.0329 0.99810
107.0580 1.00084
107.0831 0.99750
107.1082 1.00092
107.1333 1.00359
107.1584 1.00224
107.1835 1.00419
107.2086 1.00317
107.2337 1.00516
107.2588 1.00083
107.2839 1.00124
107.3090 0.99671
108.0709 1.00005
108.0960 1.00491
108.1211 0.99806
108.1462 1.00099
108.1713 1.00296
108.1964 0.99932
108.2215 0.99585
108.2466 1.00426
108.2717 0.99697
108.2968 1.00326
108.3219 1.00275
108.3470 1.00508
109.0259 1.00775
109.0510 1.00255
109.0761 1.00339
109.1012 1.00642
109.1263 1.00408
109.1514 0.99964
109.1765 1.00106
109.2016 1.00008
109.2267 1.00077
109.2518 0.99288
109.2769 0.98403
109.3020 0.98496
110.0355 1.00244
110.0606 1.00298
110.0857 1.00083
110.1108 1.00097
110.1359 0.99565
110.1610 0.99841
110.1861 1.00301
110.2112 1.00132
110.2363 0.99854
110.2614 0.99511
110.2865 0.99535
110.3116 1.00420
111.0169 0.99889
111.0420 0.99496
111.0671 1.00256
111.0922 0.98761
111.1173 0.99077
111.1424 0.99055
111.1675 0.98818
111.1926 0.99967
111.2177 0.99914
111.2428 0.99908
111.2679 1.00040
111.2930 0.99791
112.0013 1.00149
112.0264 1.00296
112.0515 0.99723
112.0766 0.99892
112.1017 1.00160
112.1268 1.00305
112.1519 1.00351
112.1770 0.99877
112.2021 1.00068
112.2272 0.99974
112.2523 1.00628
112.2774 0.99973
113.0544 0.99632
113.0795 0.99945
113.1046 1.00093
113.1297 0.99941
113.1548 0.99766
113.1799 0.99707
113.2050 0.99850
113.2301 1.00458
113.2552 0.99974
113.2803 0.99862
113.3054 0.99897
113.3305 0.99687
114.0490 0.99935
114.0741 0.99925
114.0992 0.99769
114.1243 0.99825
114.1494 1.00157
114.1745 0.99850
114.1996 1.00215
114.2247 0.99565
114.2498 0.99567
114.2749 0.99567
114.3000 1.00394
114.3251 1.00091
115.0613 0.99866
115.0864 0.99724
115.1115 1.00176
115.1366 1.00082
115.1617 0.99852
115.1868 0.99881
115.2119 1.00258
115.2370 1.00111
115.2621 0.99635
115.2872 1.00069
115.3123 1.00512
115.3374 1.00084
116.0334 1.00008
116.0585 0.99961
116.0836 1.00384
116.1087 0.99886
116.1338 1.00869
116.1589 0.99870
116.1840 1.00071
116.2091 0.99877
116.2342 0.99873
116.2593 1.00177
116.2844 1.00037
116.3095 0.99807
117.0221 1.00117
117.0472 1.00097
117.0723 1.00759
117.0974 0.99689
117.1225 0.99657
117.1476 1.00354
117.1727 0.99643
117.1978 1.00074
117.2229 0.99710
117.2480 1.00311
117.2731 1.00020
117.2982 1.00230
118.0518 1.00105
118.0769 1.00305
118.1020 1.00060
118.1271 0.99978
118.1522 1.00429
118.1773 1.00325
118.2024 1.00213
118.2275 1.00081
118.2526 1.00244
118.2777 0.99672
118.3028 1.00019
118.3279 1.00103
119.0275 0.99833
119.0526 1.00512
119.0777 1.00521
119.1028 0.99919
119.1279 1.00565
119.1530 0.99599
119.1781 1.00481
119.2032 0.99528
119.2283 1.00131
119.2534 0.99973
119.2785 0.99907
119.3036 1.00206
120.0604 0.99723
120.0855 1.00014
120.1106 1.00158
120.1357 0.99741
120.1608 1.00062
120.1859 0.99233
120.2110 0.98600
120.2361 0.99098
120.2612 0.98706
120.2863 0.99865
120.3114 1.00119
120.3365 1.00280
121.0325 1.00180
121.0576 1.00330
121.0827 1.00178
121.1078 1.00438
121.1329 0.99911
121.1580 0.99863
121.1831 0.99808
121.2082 0.99807
121.2333 0.99613
121.2584 1.00134
121.2835 1.00045
121.3086 0.99379
122.0734 0.99090
122.0985 1.00364
122.1236 0.99970
122.1487 1.00051
122.1738 0.99680
122.1989 0.99890
122.2240 1.00178
122.2491 0.99803
122.2742 1.00181
122.2993 0.99688
122.3244 1.00387
122.3495 1.00278
123.0285 0.99887
123.0536 0.99976
123.0787 1.00674
123.1038 1.00046
123.1289 1.00165
123.1540 1.00044
123.1791 1.00070
123.2042 1.00115
123.2293 1.00440
123.2544 0.99123
123.2795 0.99822
123.3046 0.99757
