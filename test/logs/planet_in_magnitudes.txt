100.0463 12.00125
100.0714 11.99873
100.0965 11.99975
100.1216 12.00027
100.1467 12.00698
100.1718 12.01103
100.1969 12.00727
100.2220 12.00889
100.2471 12.01161
100.2722 12.00063
100.2973 12.00369
100.3224 11.99651
101.0452 12.00029
101.0703 12.00188
101.0954 11.99988
101.1205 11.99843
101.1456 12.00741
101.1707 12.00029
101.1958 12.00474
101.2209 12.00302
101.2460 12.00402
101.2711 11.99640
101.2962 11.99783
101.3213 11.99839
102.0674 12.01144
102.0925 12.00337
102.1176 11.99782
102.1427 11.99865
102.1678 11.99934
102.1929 11.99744
102.2180 11.99921
102.2431 12.00202
102.2682 11.99495
102.2933 12.00440
102.3184 11.99701
102.3435 11.99893
103.0492 11.99662
103.0743 11.99950
103.0994 11.99868
103.1245 12.00088
103.1496 12.00136
103.1747 12.00095
103.1998 12.00611
103.2249 12.00328
103.2500 11.99988
103.2751 11.99960
103.3002 11.99650
103.3253 11.99797
104.0017 11.99672
104.0268 11.99806
104.0519 11.99702
104.0770 12.00162
104.1021 12.00373
104.1272 11.99722
104.1523 11.99643
104.1774 11.99762
104.2025 11.99792
104.2276 11.99607
104.2527 11.99895
104.2778 12.00028
105.0555 12.00146
105.0806 12.00115
105.1057 12.00122
105.1308 11.98954
105.1559 11.99834
105.1810 12.00002
105.2061 12.00221
105.2312 12.00771
105.2563 11.99963
105.2814 11.99555
105.3065 11.99701
105.3316 11.99918
106.0674 12.00476
106.0925 12.00302
106.1176 11.99743
106.1427 11.99844
106.1678 11.99717
106.1929 12.00326
106.2180 12.00315
106.2431 11.99900
106.2682 11.99576
106.2933 12.00037
106.3184 11.99422
106.3435 11.99933
107.0329 12.00206
107.0580 11.99909
107.0831 12.00272
107.1082 11.99900
107.1333 11.99611
107.1584 11.99757
107.1835 11.99546
107.2086 11.99656
107.2337 11.99441
107.2588 11.99910
107.2839 11.99865
107.3090 12.00358
108.0709 11.99995
108.0960 11.99468
108.1211 12.00211
108.1462 11.99893
108.1713 11.99679
108.1964 12.00074
108.2215 12.00452
108.2466 11.99538
108.2717 12.00329
108.2968 11.99647
108.3219 11.99702
108.3470 11.99450
109.0259 11.99162
109.0510 11.99723
109.0761 11.99633
109.1012 11.99305
109.1263 11.99558
109.1514 12.00039
109.1765 11.99885
109.2016 11.99991
109.2267 11.99916
109.2518 12.00776
109.2769 12.01748
109.3020 12.01645
110.0355 11.99735
110.0606 11.99677
110.0857 11.99910
110.1108 11.99895
110.1359 12.00473
110.1610 12.00173
110.1861 11.99674
110.2112 11.99857
110.2363 12.00159
110.2614 12.00532
110.2865 12.00506
110.3116 11.99545
111.0169 12.00121
111.0420 12.00549
111.0671 11.99722
111.0922 12.01354
111.1173 12.01007
111.1424 12.01031
111.1675 12.01291
111.1926 12.00036
111.2177 12.00093
111.2428 12.00100
111.2679 11.99957
111.2930 12.00227
112.0013 11.99838
112.0264 11.99679
112.0515 12.00301
112.0766 12.00117
112.1017 11.99826
112.1268 11.99669
112.1519 11.99620
112.1770 12.00134
112.2021 11.99926
112.2272 12.00028
112.2523 11.99320
112.2774 12.00029
113.0544 12.00400
113.0795 12.00060
113.1046 11.99899
113.1297 12.00064
113.1548 12.00254
113.1799 12.00319
113.2050 12.00163
113.2301 11.99504
113.2552 12.00028
113.2803 12.00150
113.3054 12.00112
113.3305 12.00340
114.0490 12.00071
114.0741 12.00081
114.0992 12.00251
114.1243 12.00190
114.1494 11.99830
114.1745 12.00163
114.1996 11.99767
114.2247 12.00473
114.2498 12.00471
114.2749 12.00471
114.3000 11.99573
114.3251 11.99901
115.0613 12.00146
115.0864 12.00300
115.1115 11.99809
115.1366 11.99911
115.1617 12.00161
115.1868 12.00129
115.2119 11.99720
115.2370 11.99880
115.2621 12.00397
115.2872 11.99925
115.3123 11.99446
115.3374 11.99909
116.0334 11.99991
116.0585 12.00042
116.0836 11.99584
116.1087 12.00124
116.1338 11.99061
116.1589 12.00141
116.1840 11.99923
116.2091 12.00134
116.2342 12.00138
116.2593 11.99808
116.2844 11.99960
116.3095 12.00210
117.0221 11.99873
117.0472 11.99895
117.0723 11.99179
117.0974 12.00338
117.1225 12.00373
117.1476 11.99616
117.1727 12.00388
117.1978 11.99920
117.2229 12.00315
117.2480 11.99663
117.2731 11.99978
117.2982 11.99751
118.0518 11.99886
118.0769 11.99669
118.1020 11.99935
118.1271 12.00024
118.1522 11.99535
118.1773 11.99648
118.2024 11.99769
118.2275 11.99912
118.2526 11.99735
118.2777 12.00357
118.3028 11.99979
118.3279 11.99888
119.0275 12.00181
119.0526 11.99446
119.0777 11.99436
119.1028 12.00088
119.1279 11.99388
119.1530 12.00436
119.1781 11.99479
119.2032 12.00514
119.2283 11.99858
119.2534 12.00029
119.2785 12.00101
119.3036 11.99777
120.0604 12.00301
120.0855 11.99985
120.1106 11.99829
120.1357 12.00282
120.1608 11.99933
120.1859 12.00836
120.2110 12.01531
120.2361 12.00984
120.2612 12.01414
120.2863 12.00147
120.3114 11.99871
120.3365 11.99696
121.0325 11.99805
121.0576 11.99642
121.0827 11.99807
121.1078 11.99525
121.1329 12.00097
121.1580 12.00149
121.1831 12.00209
121.2082 12.00210
121.2333 12.00421
121.2584 11.99855
121.2835 11.99951
121.3086 12.00676
122.0734 12.00993
122.0985 11.99606
122.1236 12.00033
122.1487 11.99945
122.1738 12.00348
122.1989 12.00119
122.2240 11.99807
122.2491 12.00214
122.2742 11.99804
122.2993 12.00339
122.3244 11.99581
122.3495 11.99699
123.0285 12.00123
123.0536 12.00026
123.0787 11.99271
123.1038 11.99950
123.1289 11.99821
123.1540 11.99952
123.1791 11.99924
123.2042 11.99875
123.2293 11.99523
123.2544 12.00956
123.2795 12.00193
123.3046 12.00264
