100.0463 9.9885
100.0714 10.0117
100.0965 10.0023
100.1216 9.9975
100.1467 9.9359
100.1718 9.8989
100.1969 9.9333
100.2220 9.9185
100.2471 9.8936
100.2722 9.9942
100.2973 9.9661
100.3224 10.0322
101.0452 9.9973
101.0703 9.9827
101.0954 10.0011
101.1205 10.0145
101.1456 9.9320
101.1707 9.9973
101.1958 9.9564
101.2209 9.9722
101.2460 9.9630
101.2711 10.0332
101.2962 10.0200
101.3213 10.0148
102.0674 9.8952
102.0925 9.9690
102.1176 10.0201
102.1427 10.0124
102.1678 10.0061
102.1929 10.0236
102.2180 10.0073
102.2431 9.9814
102.2682 10.0466
102.2933 9.9596
102.3184 10.0276
102.3435 10.0099
103.0492 10.0312
103.0743 10.0046
103.0994 10.0122
103.1245 9.9919
103.1496 9.9875
103.1747 9.9913
103.1998 9.9439
103.2249 9.9698
103.2500 10.0011
103.2751 10.0037
103.3002 10.0323
103.3253 10.0187
104.0017 10.0303
104.0268 10.0179
104.0519 10.0275
104.0770 9.9851
104.1021 9.9657
104.1272 10.0256
104.1523 10.0329
104.1774 10.0219
104.2025 10.0192
104.2276 10.0363
104.2527 10.0097
104.2778 9.9974
105.0555 9.9866
105.0806 9.9894
105.1057 9.9888
105.1308 10.0968
105.1559 10.0153
105.1810 9.9998
105.2061 9.9797
105.2312 9.9292
105.2563 10.0034
105.2814 10.0411
105.3065 10.0276
105.3316 10.0076
106.0674 9.9563
106.0925 9.9722
106.1176 10.0237
106.1427 10.0144
106.1678 10.0261
106.1929 9.9700
106.2180 9.9710
106.2431 10.0092
106.2682 10.0391
106.2933 9.9966
106.3184 10.0534
106.3435 10.0062
107.0329 9.9810
107.0580 10.0084
107.0831 9.9750
107.1082 10.0092
107.1333 10.0359
107.1584 10.0224
107.1835 10.0419
107.2086 10.0317
107.2337 10.0516
107.2588 10.0083
107.2839 10.0124
107.3090 9.9671
108.0709 10.0005
108.0960 10.0491
108.1211 9.9806
108.1462 10.0099
108.1713 10.0296
108.1964 9.9932
108.2215 9.9585
108.2466 10.0426
108.2717 9.9697
108.2968 10.0326
108.3219 10.0275
108.3470 10.0508
109.0259 10.0775
109.0510 10.0255
109.0761 10.0339
109.1012 10.0642
109.1263 10.0408
109.1514 9.9964
109.1765 10.0106
109.2016 10.0008
109.2267 10.0077
109.2518 9.9288
109.2769 9.8403
109.3020 9.8496
110.0355 10.0244
110.0606 10.0298
110.0857 10.0083
110.1108 10.0097
110.1359 9.9565
110.1610 9.9841
110.1861 10.0301
110.2112 10.0132
110.2363 9.9854
110.2614 9.9511
110.2865 9.9535
110.3116 10.0420
111.0169 9.9889
111.0420 9.9496
111.0671 10.0256
111.0922 9.8761
111.1173 9.9077
111.1424 9.9055
111.1675 9.8818
111.1926 9.9967
111.2177 9.9914
111.2428 9.9908
111.2679 10.0040
111.2930 9.9791
112.0013 10.0149
112.0264 10.0296
112.0515 9.9723
112.0766 9.9892
112.1017 10.0160
112.1268 10.0305
112.1519 10.0351
112.1770 9.9877
112.2021 10.0068
112.2272 9.9974
112.2523 10.0628
112.2774 9.9973
113.0544 9.9632
113.0795 9.9945
113.1046 10.0093
113.1297 9.9941
113.1548 9.9766
113.1799 9.9707
113.2050 9.9850
113.2301 10.0458
113.2552 9.9974
113.2803 9.9862
113.3054 9.9897
113.3305 9.9687
114.0490 9.9935
114.0741 9.9925
114.0992 9.9769
114.1243 9.9825
114.1494 10.0157
114.1745 9.9850
114.1996 10.0215
114.2247 9.9565
114.2498 9.9567
114.2749 9.9567
114.3000 10.0394
114.3251 10.0091
115.0613 9.9866
115.0864 9.9724
115.1115 10.0176
115.1366 10.0082
115.1617 9.9852
115.1868 9.9881
115.2119 10.0258
115.2370 10.0111
115.2621 9.9635
115.2872 10.0069
115.3123 10.0512
115.3374 10.0084
116.0334 10.0008
116.0585 9.9961
116.0836 10.0384
116.1087 9.9886
116.1338 10.0869
116.1589 9.9870
116.1840 10.0071
116.2091 9.9877
116.2342 9.9873
116.2593 10.0177
116.2844 10.0037
116.3095 9.9807
117.0221 10.0117
117.0472 10.0097
117.0723 10.0759
117.0974 9.9689
117.1225 9.9657
117.1476 10.0354
117.1727 9.9643
117.1978 10.0074
117.2229 9.9710
117.2480 10.0311
117.2731 10.0020
117.2982 10.0230
117.6600 9.7916
117.6680 9.8132
117.6760 9.8029
117.6840 9.7985
117.6920 9.7901
117.7000 9.7841
117.7080 9.8094
117.7160 9.7905
118.0518 10.0105
118.0769 10.0305
118.1020 10.0060
118.1271 9.9978
118.1522 10.0429
118.1773 10.0325
118.2024 10.0213
118.2275 10.0081
118.2526 10.0244
118.2777 9.9672
118.3028 10.0019
118.3279 10.0103
119.0275 9.9833
119.0526 10.0512
119.0777 10.0521
119.1028 9.9919
119.1279 10.0565
119.1530 9.9599
119.1781 10.0481
119.2032 9.9528
119.2283 10.0131
119.2534 9.9973
119.2785 9.9907
119.3036 10.0206
120.0604 9.9723
120.0855 10.0014
120.1106 10.0158
120.1357 9.9741
120.1608 10.0062
120.1859 9.9233
120.2110 9.8600
120.2361 9.9098
120.2612 9.8706
120.2863 9.9865
120.3114 10.0119
120.3365 10.0280
121.0325 10.0180
121.0576 10.0330
121.0827 10.0178
121.1078 10.0438
121.1329 9.9911
121.1580 9.9863
121.1831 9.9808
121.2082 9.9807
121.2333 9.9613
121.2584 10.0134
121.2835 10.0045
121.3086 9.9379
122.0734 9.9090
122.0985 10.0364
122.1236 9.9970
122.1487 10.0051
122.1738 9.9680
122.1989 9.9890
122.2240 10.0178
122.2491 9.9803
122.2742 10.0181
122.2993 9.9688
122.3244 10.0387
122.3495 10.0278
123.0285 9.9887
123.0536 9.9976
123.0787 10.0674
123.1038 10.0046
123.1289 10.0165
123.1540 10.0044
123.1791 10.0070
123.2042 10.0115
123.2293 10.0440
123.2544 9.9123
123.2795 9.9822
123.3046 9.9757
100.0463 9.9885
100.0463 9.9885
2461100.5 10.0000
