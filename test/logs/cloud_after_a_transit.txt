100.0181 0.99857
100.0432 0.99770
100.0683 1.00112
100.0934 1.00329
100.1185 0.99657
100.1436 1.00013
100.1687 0.98773
100.1938 0.99061
100.2189 0.98989
100.2440 0.99460
100.2691 0.99797
100.2942 1.00401
101.0787 1.00480
101.1038 0.99462
101.1289 1.00021
101.1540 1.00220
101.1791 0.99963
101.2042 0.99609
101.2293 1.00134
101.2544 1.00431
101.2795 1.00399
101.3046 0.99592
101.3297 1.00053
101.3548 1.00247
102.0007 0.99209
102.0258 0.98968
102.0509 0.99947
102.0760 0.99631
102.1011 0.99695
102.1262 0.99797
102.1513 1.00186
102.1764 0.99639
102.2015 0.99951
102.2266 1.00140
102.2517 0.99328
102.2768 1.00096
103.0145 0.99829
103.0396 0.99612
103.0647 1.00109
103.0898 1.00173
103.1149 0.99875
103.1400 0.99704
103.1651 0.99714
103.1902 1.00189
103.2153 1.00377
103.2404 1.00278
103.2655 0.99685
103.2906 0.99804
104.0340 1.00211
104.0591 0.99482
104.0842 0.99876
104.1093 0.99964
104.1344 1.00103
104.1595 1.00138
104.1846 1.00382
104.2097 1.00206
104.2348 0.99805
104.2599 0.99945
104.2850 1.00358
104.3101 0.99774
105.0792 1.00188
105.1043 0.99587
105.1294 0.99145
105.1545 0.99855
105.1796 1.00308
105.2047 1.00340
105.2298 1.00256
105.2549 0.99772
105.2800 1.00078
105.3051 0.99827
105.3302 0.99794
105.3553 1.00120
106.0397 0.99950
106.0648 0.99841
106.0899 0.99694
106.1150 1.00493
106.1401 0.99951
106.1652 1.00148
106.1903 1.00374
106.2154 0.99987
106.2405 1.00388
106.2656 1.00044
106.2907 1.00109
106.3158 1.00142
107.0739 0.99818
107.0990 0.99742
107.1241 0.99618
107.1492 0.99965
107.1743 0.99866
107.1994 1.00035
107.2245 1.00060
107.2496 0.99489
107.2747 0.98731
107.2998 0.99144
107.3249 0.98739
107.3500 0.98783
108.0415 1.00463
108.0666 0.99543
108.0917 1.00108
108.1168 1.00150
108.1419 1.00162
108.1670 0.99263
108.1921 0.99969
108.2172 0.99750
108.2423 1.00525
108.2674 1.00202
108.2925 1.00458
108.3176 0.99785
109.0736 0.99360
109.0987 0.98938
109.1238 0.99212
109.1489 0.98901
109.1740 1.00509
109.1991 1.00265
109.2242 0.99830
109.2493 0.99492
109.2744 1.00173
109.2995 1.00185
109.3246 0.99906
109.3497 0.99943
110.0328 0.99437
110.0579 0.99575
110.0830 0.99942
110.1081 0.99704
110.1332 0.99699
110.1583 1.00197
110.1834 0.99947
110.2085 0.99014
110.2336 1.00682
110.2587 1.00047
110.2838 1.00030
110.3089 0.99913
111.0256 0.99969
111.0507 1.00207
111.0758 1.00085
111.1009 1.00138
111.1260 0.99855
111.1511 0.99712
111.1762 1.00452
111.2013 1.00360
111.2264 1.00119
111.2515 0.99800
111.2766 1.00249
111.3017 0.99545
112.0530 1.00401
112.0781 1.00247
112.1032 1.00442
112.1283 0.99556
112.1534 1.00170
112.1785 0.99945
112.2036 1.00131
112.2287 0.99980
112.2538 0.99755
112.2789 1.00282
112.3040 0.99763
112.3291 0.99718
113.0907 1.00091
113.1158 0.99413
113.1409 0.99853
113.1660 0.99704
113.1911 1.00429
113.2162 1.00056
113.2413 1.00179
113.2664 0.99923
113.2915 1.00056
113.3166 0.99999
113.3417 0.99601
113.3668 1.00301
114.0713 0.99785
114.0964 0.99886
114.1215 1.00004
114.1466 1.00165
114.1717 0.99965
114.1968 0.99954
114.2219 1.00328
114.2470 1.00346
114.2721 0.99947
114.2972 1.00018
114.3223 0.99393
114.3474 1.00312
115.0512 0.99981
115.0763 1.00162
115.1014 0.99776
115.1265 1.00001
115.1516 0.99983
115.1767 1.00105
115.2018 0.99581
115.2269 0.99670
115.2520 0.99588
115.2771 0.99983
115.3022 0.99754
115.3273 1.00903
116.0287 1.00044
116.0538 0.99975
116.0789 0.99678
116.1040 0.99486
116.1291 0.99810
116.1542 0.99912
116.1793 0.99444
116.2044 0.99780
116.2295 0.99220
116.2546 0.98991
116.2797 0.99521
116.3048 1.00296
116.6600 0.98016
116.6680 0.98041
116.6760 0.97968
116.6840 0.98077
116.6920 0.98024
116.7000 0.97728
116.7080 0.98082
116.7160 0.98005
117.0867 1.00370
117.1118 1.00069
117.1369 1.00001
117.1620 1.00125
117.1871 0.99878
117.2122 0.99676
117.2373 1.00131
117.2624 1.00490
117.2875 0.99897
117.3126 1.00211
117.3377 0.99940
117.3628 1.00189
118.0843 0.99666
118.1094 1.00611
118.1345 0.99856
118.1596 0.99656
118.1847 1.00229
118.2098 0.99823
118.2349 1.00428
118.2600 1.00097
118.2851 1.00634
118.3102 1.00266
118.3353 1.00295
118.3604 0.99950
119.0090 1.00224
119.0341 0.99939
119.0592 1.00334
119.0843 0.99929
119.1094 1.00459
119.1345 0.99597
119.1596 1.00156
119.1847 1.00221
119.2098 0.99818
119.2349 1.00084
119.2600 1.00186
119.2851 0.99912
120.0236 1.00071
120.0487 1.00157
120.0738 1.00078
120.0989 0.99814
120.1240 0.99868
120.1491 0.99917
120.1742 1.00197
120.1993 0.99513
120.2244 1.00095
120.2495 0.99964
120.2746 0.99766
120.2997 0.99577
121.0339 0.99901
121.0590 0.99755
121.0841 0.99494
121.1092 0.99703
121.1343 1.00124
121.1594 0.99761
121.1845 0.99958
121.2096 1.00739
121.2347 1.00035
121.2598 1.00337
121.2849 0.99751
121.3100 1.00141
122.0534 1.00250
122.0785 1.00224
122.1036 0.99728
122.1287 0.99485
122.1538 0.99783
122.1789 1.00013
122.2040 0.99960
122.2291 1.00191
122.2542 1.00155
122.2793 1.00205
122.3044 0.99461
122.3295 1.00482
123.0756 1.00308
123.1007 0.99835
123.1258 1.00137
123.1509 1.00365
123.1760 0.99684
123.2011 0.99093
123.2262 1.00063
123.2513 1.00505
123.2764 1.00291
123.3015 0.98927
123.3266 0.98858
123.3517 0.98981
