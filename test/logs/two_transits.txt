100.0623 0.99972
100.0874 0.99466
100.1125 1.00461
100.1376 0.99826
100.1627 1.00064
100.1878 0.99966
100.2129 0.99298
100.2380 1.00154
100.2631 0.99617
100.2882 0.99481
100.3133 1.00256
100.3384 1.00220
101.0247 0.99623
101.0498 0.99894
101.0749 1.00209
101.1000 1.00017
101.1251 0.99877
101.1502 1.00657
101.1753 1.00017
101.2004 0.99824
101.2255 1.00048
101.2506 0.99843
101.2757 0.99884
101.3008 0.99895
102.0002 1.00142
102.0253 0.99851
102.0504 1.00184
102.0755 1.00833
102.1006 1.00172
102.1257 0.99822
102.1508 1.00363
102.1759 0.99910
102.2010 0.99911
102.2261 0.99817
102.2512 1.00428
102.2763 0.99833
103.0967 1.00198
103.1218 0.99844
103.1469 0.99884
103.1720 0.98638
103.1971 0.98567
103.2222 0.98587
103.2473 0.98371
103.2724 1.00387
103.2975 1.00451
103.3226 1.00010
103.3477 0.99864
103.3728 1.00220
104.0819 0.99741
104.1070 1.00032
104.1321 0.99535
104.1572 1.00055
104.1823 1.00764
104.2074 1.00286
104.2325 1.00494
104.2576 1.00071
104.2827 1.00032
104.3078 0.99953
104.3329 1.00067
104.3580 0.99722
105.0579 1.00093
105.0830 1.00005
105.1081 1.00314
105.1332 1.00678
105.1583 1.00166
105.1834 1.00476
105.2085 1.00647
105.2336 0.99694
105.2587 0.99843
105.2838 1.00233
105.3089 0.99488
105.3340 0.99920
106.0108 0.99995
106.0359 0.99464
106.0610 1.00052
106.0861 0.99937
106.1112 1.00124
106.1363 0.99956
106.1614 0.99778
106.1865 1.00347
106.2116 1.00238
106.2367 0.99865
106.2618 1.00335
106.2869 0.99827
107.0312 0.99924
107.0563 1.00171
107.0814 1.00150
107.1065 1.00080
107.1316 0.99622
107.1567 0.99058
107.1818 1.00050
107.2069 1.00080
107.2320 1.00369
107.2571 0.99969
107.2822 0.99817
107.3073 1.00123
108.0594 1.00153
108.0845 0.99706
108.1096 0.99910
108.1347 1.00048
108.1598 1.00067
108.1849 0.99961
108.2100 0.99428
108.2351 1.00023
108.2602 1.00332
108.2853 1.00356
108.3104 1.00402
108.3355 0.99869
109.0788 1.00251
109.1039 1.00199
109.1290 1.00343
109.1541 1.00467
109.1792 0.99908
109.2043 1.00317
109.2294 1.00587
109.2545 0.99997
109.2796 1.00326
109.3047 0.99950
109.3298 0.99516
109.3549 1.00036
110.0479 0.99922
110.0730 1.00295
110.0981 1.00177
110.1232 1.00232
110.1483 1.00759
110.1734 0.99945
110.1985 0.99754
110.2236 0.99747
110.2487 0.99932
110.2738 1.00110
110.2989 0.99927
110.3240 1.00519
111.0867 0.99661
111.1118 1.00403
111.1369 1.00072
111.1620 0.99544
111.1871 0.99739
111.2122 0.99566
111.2373 0.99694
111.2624 1.00354
111.2875 0.99933
111.3126 1.00339
111.3377 1.00057
111.3628 0.99544
112.0294 1.00409
112.0545 0.99854
112.0796 0.99960
112.1047 0.99978
112.1298 0.99782
112.1549 0.99934
112.1800 0.99842
112.2051 0.99705
112.2302 1.00176
112.2553 0.99604
112.2804 1.00082
112.3055 0.99735
113.0644 0.99957
113.0895 0.99439
113.1146 0.99661
113.1397 1.00467
113.1648 1.00313
113.1899 0.99666
113.2150 0.99243
113.2401 0.98388
113.2652 0.98134
113.2903 0.98458
113.3154 1.00287
113.3405 1.00494
114.0937 0.99545
114.1188 1.00066
114.1439 0.99908
114.1690 0.99523
114.1941 1.00246
114.2192 1.00461
114.2443 0.99612
114.2694 0.99784
114.2945 0.99631
114.3196 1.00200
114.3447 1.00066
114.3698 0.99578
115.0720 1.00175
115.0971 1.00031
115.1222 0.99595
115.1473 1.00157
115.1724 1.00088
115.1975 1.00448
115.2226 0.99940
115.2477 0.99936
115.2728 0.99789
115.2979 1.00038
115.3230 1.00151
115.3481 1.00054
116.0317 1.00082
116.0568 1.00179
116.0819 1.00327
116.1070 1.00075
116.1321 0.99699
116.1572 1.00282
116.1823 0.99813
116.2074 0.99881
116.2325 1.00009
116.2576 0.99994
116.2827 0.99799
116.3078 1.00136
117.0410 1.00424
117.0661 1.00375
117.0912 0.99943
117.1163 1.00058
117.1414 0.99899
117.1665 0.99912
117.1916 0.99738
117.2167 0.99923
117.2418 0.99339
117.2669 0.99632
117.2920 1.00131
117.3171 0.99716
118.0813 0.99820
118.1064 0.99775
118.1315 1.00253
118.1566 1.00315
118.1817 0.99307
118.2068 0.99706
118.2319 1.00403
118.2570 0.99918
118.2821 0.99623
118.3072 1.00511
118.3323 1.00143
118.3574 1.00001
119.0566 0.99876
119.0817 0.99891
119.1068 0.99566
119.1319 0.99541
119.1570 0.99773
119.1821 1.00224
119.2072 1.00037
119.2323 1.00246
119.2574 1.00289
119.2825 0.99950
119.3076 1.00644
119.3327 0.99839
120.0596 0.99948
120.0847 1.00843
120.1098 0.99689
120.1349 1.00007
120.1600 0.99636
120.1851 1.00784
120.2102 0.99754
120.2353 1.00013
120.2604 0.99849
120.2855 1.00022
120.3106 0.99766
120.3357 0.99775
121.0293 1.00111
121.0544 0.99449
121.0795 1.00369
121.1046 1.00031
121.1297 0.99895
121.1548 1.00694
121.1799 1.00045
121.2050 0.99779
121.2301 0.99981
121.2552 1.00173
121.2803 1.00249
121.3054 0.99982
122.0608 0.99574
122.0859 1.00069
122.1110 0.99607
122.1361 0.99700
122.1612 1.00374
122.1863 1.00343
122.2114 0.99884
122.2365 1.00352
122.2616 0.99870
122.2867 1.00216
122.3118 0.99671
122.3369 0.99937
