100.0463 1.00019
100.0714 1.00250
100.0965 0.99814
100.1216 1.00198
100.1467 0.99948
100.1718 0.99948
100.1969 1.00380
100.2220 1.00032
100.2471 0.99991
100.2722 1.00146
100.2973 1.00225
100.3224 0.99994
101.0452 1.00118
101.0703 0.99805
101.0954 0.99927
101.1205 0.99912
101.1456 0.99734
101.1707 0.99698
101.1958 0.99675
101.2209 0.99952
101.2460 0.99966
101.2711 0.99936
101.2962 1.00014
101.3213 0.99733
102.0674 0.99984
102.0925 1.00048
102.1176 1.00150
102.1427 0.99831
102.1678 0.99920
102.1929 0.99597
102.2180 0.99899
102.2431 0.99561
102.2682 0.99716
102.2933 1.00220
102.3184 0.99560
102.3435 1.00160
103.0492 1.00066
103.0743 0.99938
103.0994 1.00092
103.1245 1.00105
103.1496 1.00209
103.1747 0.99954
103.1998 0.99882
103.2249 0.99879
103.2500 0.99803
103.2751 0.99991
103.3002 0.99843
103.3253 1.00214
104.0017 0.99626
104.0268 0.99781
104.0519 0.99809
104.0770 0.99581
104.1021 1.00380
104.1272 0.99518
104.1523 0.99943
104.1774 0.99895
104.2025 1.00331
104.2276 0.99603
104.2527 1.00214
104.2778 0.99854
105.0555 0.99969
105.0806 0.99866
105.1057 1.00128
105.1308 0.99772
105.1559 0.99984
105.1810 1.00071
105.2061 1.00368
105.2312 0.99519
105.2563 1.00305
105.2814 1.00190
105.3065 0.99903
105.3316 1.00061
106.0674 0.99907
106.0925 1.00329
106.1176 1.00042
106.1427 0.99957
106.1678 0.99954
106.1929 0.99960
106.2180 0.99965
106.2431 0.99824
106.2682 1.00412
106.2933 0.99618
106.3184 0.99279
106.3435 0.99975
107.0329 0.99971
107.0580 1.00074
107.0831 0.99959
107.1082 0.99970
107.1333 1.00066
107.1584 1.00194
107.1835 0.99910
107.2086 0.99925
107.2337 1.00388
107.2588 1.00106
107.2839 0.99803
107.3090 1.00465
108.0709 1.00155
108.0960 0.99882
108.1211 0.99765
108.1462 1.00060
108.1713 0.99834
108.1964 0.99788
108.2215 0.99741
108.2466 0.99899
108.2717 1.00222
108.2968 0.99913
108.3219 0.99710
108.3470 1.00134
109.0259 1.00013
109.0510 1.00169
109.0761 1.00240
109.1012 0.99966
109.1263 0.99971
109.1514 0.99991
109.1765 0.99773
109.2016 1.00134
109.2267 1.00274
109.2518 1.00035
109.2769 0.99953
109.3020 0.99948
110.0355 0.99844
110.0606 0.99839
110.0857 0.99920
110.1108 0.99832
110.1359 0.99913
110.1610 0.99685
110.1861 1.00070
110.2112 1.00010
110.2363 0.99769
110.2614 0.99540
110.2865 0.99998
110.3116 1.00221
111.0169 0.99853
111.0420 0.99903
111.0671 0.99886
111.0922 1.00131
111.1173 0.99817
111.1424 1.00197
111.1675 0.99939
111.1926 1.00185
111.2177 1.00007
111.2428 0.99954
111.2679 0.99704
111.2930 0.99863
112.0013 0.99948
112.0264 1.00132
112.0515 1.00049
112.0766 0.99861
112.1017 1.00082
112.1268 1.00197
112.1519 0.99970
112.1770 0.99912
112.2021 0.99921
112.2272 1.00162
112.2523 1.00108
112.2774 0.99814
113.0544 1.00075
113.0795 0.99904
113.1046 0.99850
113.1297 1.00248
113.1548 1.00164
113.1799 0.99855
113.2050 1.00016
113.2301 1.00100
113.2552 0.99872
113.2803 0.99976
113.3054 1.00133
113.3305 0.99642
114.0490 1.00066
114.0741 1.00148
114.0992 1.00101
114.1243 0.99732
114.1494 1.00064
114.1745 0.99827
114.1996 1.00114
114.2247 1.00121
114.2498 1.00043
114.2749 0.99847
114.3000 0.99882
114.3251 1.00171
115.0613 0.99820
115.0864 1.00099
115.1115 1.00102
115.1366 0.99944
115.1617 1.00479
115.1868 1.00014
115.2119 1.00429
115.2370 0.99597
115.2621 0.99551
115.2872 1.00196
115.3123 1.00127
115.3374 0.99938
116.0334 0.99989
116.0585 0.99619
116.0836 0.99874
116.1087 0.99793
116.1338 0.99956
116.1589 1.00177
116.1840 1.00011
116.2091 1.00074
116.2342 0.99860
116.2593 0.99913
116.2844 1.00022
116.3095 0.99944
117.0221 1.00253
117.0472 0.99825
117.0723 1.00378
117.0974 0.99804
117.1225 1.00212
117.1476 0.99845
117.1727 1.00330
117.1978 1.00027
117.2229 1.00080
117.2480 1.00149
117.2731 0.99873
117.2982 0.99792
118.0518 0.99595
118.0769 1.00244
118.1020 0.99861
118.1271 0.99882
118.1522 0.99994
118.1773 1.00398
118.2024 0.99654
118.2275 1.00050
118.2526 0.99921
118.2777 1.00106
118.3028 0.99640
118.3279 0.99920
119.0275 1.00168
119.0526 1.00312
119.0777 1.00319
119.1028 0.99829
119.1279 1.00011
119.1530 0.99978
119.1781 0.99725
119.2032 0.99712
119.2283 1.00151
119.2534 1.00049
119.2785 0.99971
119.3036 1.00243
120.0604 0.99800
120.0855 1.00105
120.1106 1.00002
120.1357 0.99988
120.1608 1.00098
120.1859 1.00035
120.2110 1.00053
120.2361 1.00053
120.2612 1.00388
120.2863 0.99938
120.3114 1.00202
120.3365 1.00122
121.0325 0.99930
121.0576 1.00159
121.0827 0.99828
121.1078 1.00232
121.1329 0.99838
121.1580 0.99902
121.1831 1.00065
121.2082 1.00166
121.2333 1.00181
121.2584 1.00179
121.2835 0.99959
121.3086 0.99809
122.0734 1.00110
122.0985 1.00060
122.1236 0.99809
122.1487 1.00195
122.1738 1.00040
122.1989 0.99808
122.2240 1.00088
122.2491 0.99735
122.2742 0.99825
122.2993 1.00080
122.3244 0.99688
122.3495 1.00008
123.0285 0.99730
123.0536 1.00147
123.0787 0.99855
123.1038 1.00037
123.1289 0.99699
123.1540 0.99931
123.1791 1.00189
123.2042 1.00091
123.2293 0.99632
123.2544 1.00185
123.2795 1.00178
123.3046 0.99925
