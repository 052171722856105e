100.6000 1.00188
100.6135 0.99721
100.6270 0.99864
100.6405 1.00074
100.6540 0.99797
100.6675 0.98786
100.6810 0.98835
100.6945 0.98636
100.7080 0.98541
100.7215 0.98838
100.7350 0.98996
100.7485 0.99871
100.7620 0.99933
100.7755 1.00329
100.7890 0.98390
100.8025 0.98399
100.8160 0.98974
100.8295 0.98198
100.8430 0.98657
100.8565 0.98105
100.8700 0.99881
100.8835 1.00301
100.8970 1.00244
100.9105 0.99820
101.6236 1.00172
101.6371 1.00126
101.6506 0.98465
101.6641 0.98520
101.6776 0.99020
101.6911 0.98753
101.7046 0.98902
101.7181 0.98685
101.7316 0.98884
101.7451 0.99763
101.7586 1.00318
101.7721 1.00028
101.7856 0.99700
101.7991 1.00222
101.8126 0.99995
101.8261 0.99992
101.8396 0.99598
101.8531 1.00016
101.8666 1.00007
101.8801 1.00177
101.8936 1.00089
101.9071 0.99905
101.9206 0.99865
101.9341 0.99939
102.6484 0.98871
102.6619 0.98597
102.6754 0.98952
102.6889 0.98884
102.7024 0.98341
102.7159 0.98777
102.7294 1.00196
102.7429 1.00160
102.7564 0.99932
102.7699 0.99757
102.7834 1.00098
102.7969 0.99771
102.8104 1.00265
102.8239 0.99939
102.8374 0.99815
102.8509 0.99886
102.8644 0.99838
102.8779 0.99888
102.8914 0.99853
102.9049 0.99924
102.9184 1.00048
102.9319 1.00119
102.9454 0.99778
102.9589 0.99810
103.6238 1.00284
103.6373 0.98978
103.6508 0.99120
103.6643 0.98487
103.6778 0.99032
103.6913 0.98447
103.7048 0.99018
103.7183 0.99884
103.7318 0.99757
103.7453 1.00197
103.7588 0.99941
103.7723 1.00361
103.7858 1.00248
103.7993 0.99656
103.8128 0.99587
103.8263 0.98242
103.8398 0.98311
103.8533 0.98396
103.8668 0.98148
103.8803 0.97943
103.8938 0.98803
103.9073 0.99823
103.9208 1.00239
103.9343 1.00136
104.6243 0.98539
104.6378 0.98522
104.6513 0.98814
104.6648 0.99120
104.6783 0.98903
104.6918 0.98894
104.7053 1.00050
104.7188 0.99827
104.7323 1.00037
104.7458 0.99916
104.7593 1.00188
104.7728 1.00246
104.7863 1.00251
104.7998 1.00073
104.8133 1.00209
104.8268 0.99868
104.8403 0.99980
104.8538 0.99958
104.8673 0.99819
104.8808 0.99795
104.8943 0.99823
104.9078 0.99908
104.9213 0.99615
104.9348 1.00409
105.6018 1.00505
105.6153 0.98868
105.6288 0.98840
105.6423 0.98893
105.6558 0.98887
105.6693 0.99144
105.6828 0.98839
105.6963 0.99983
105.7098 0.99917
105.7233 1.00042
105.7368 0.99991
105.7503 1.00141
105.7638 0.99888
105.7773 0.99852
105.7908 1.00100
105.8043 1.00214
105.8178 1.00089
105.8313 1.00023
105.8448 1.00133
105.8583 0.99990
105.8718 0.99796
105.8853 1.00252
105.8988 1.00236
105.9123 0.99619
106.6085 0.98559
106.6220 0.98345
106.6355 0.99077
106.6490 0.98906
106.6625 0.98902
106.6760 0.98651
106.6895 0.99999
106.7030 1.00270
106.7165 0.99884
106.7300 1.00044
106.7435 0.99798
106.7570 1.00036
106.7705 0.99784
106.7840 0.99900
106.7975 0.99929
106.8110 1.00174
106.8245 1.00080
106.8380 0.99870
106.8515 0.99971
106.8650 0.98488
106.8785 0.98491
106.8920 0.98322
106.9055 0.98653
106.9190 0.98545
107.6120 0.98976
107.6255 0.98747
107.6390 0.98756
107.6525 0.98981
107.6660 0.99065
107.6795 0.99907
107.6930 0.99770
107.7065 0.99781
107.7200 0.99842
107.7335 1.00134
107.7470 0.99994
107.7605 0.99991
107.7740 1.00064
107.7875 1.00169
107.8010 1.00019
107.8145 1.00284
107.8280 0.99705
107.8415 1.00282
107.8550 0.99812
107.8685 0.99914
107.8820 0.99746
107.8955 1.00179
107.9090 0.99743
107.9225 1.00145
108.6023 0.98656
108.6158 0.98852
108.6293 0.98933
108.6428 0.99002
108.6563 0.98547
108.6698 1.00021
108.6833 1.00014
108.6968 0.99585
108.7103 0.99827
108.7238 1.00006
108.7373 0.99644
108.7508 1.00075
108.7643 1.00259
108.7778 0.99741
108.7913 1.00293
108.8048 1.00714
108.8183 0.99944
108.8318 0.99938
108.8453 0.99910
108.8588 0.99418
108.8723 0.99754
108.8858 1.00174
108.8993 0.99944
108.9128 1.00127
109.6359 0.99168
109.6494 0.98805
109.6629 0.99911
109.6764 0.99984
109.6899 1.00212
109.7034 1.00197
109.7169 1.00114
109.7304 0.99884
109.7439 1.00091
109.7574 0.99988
109.7709 1.00122
109.7844 0.99840
109.7979 1.00140
109.8114 1.00078
109.8249 0.99661
109.8384 1.00103
109.8519 1.00069
109.8654 0.99918
109.8789 0.99712
109.8924 0.99962
109.9059 0.98271
109.9194 0.98827
109.9329 0.98493
109.9464 0.98538
110.6020 0.98694
110.6155 0.98571
110.6290 0.99240
110.6425 0.99844
110.6560 1.00049
110.6695 0.99969
110.6830 0.99998
110.6965 0.99689
110.7100 0.99823
110.7235 0.99738
110.7370 1.00234
110.7505 0.99836
110.7640 0.99827
110.7775 1.00179
110.7910 1.00070
110.8045 1.00257
110.8180 1.00114
110.8315 1.00006
110.8450 0.99823
110.8585 1.00306
110.8720 0.99964
110.8855 0.99822
110.8990 0.99958
110.9125 0.99960
111.6082 0.98962
111.6217 0.98781
111.6352 0.99801
111.6487 1.00155
111.6622 0.99939
111.6757 1.00220
111.6892 1.00004
111.7027 1.00063
111.7162 1.00104
111.7297 1.00220
111.7432 1.00183
111.7567 1.00088
111.7702 0.99902
111.7837 1.00182
111.7972 1.00355
111.8107 1.00256
111.8242 0.99622
111.8377 1.00062
111.8512 1.00181
111.8647 0.99973
111.8782 0.99692
111.8917 1.00041
111.9052 0.99848
111.9187 1.00076
112.6367 1.00354
112.6502 0.99723
112.6637 0.99864
112.6772 0.99861
112.6907 1.00282
112.7042 0.99955
112.7177 1.00077
112.7312 1.00034
112.7447 1.00000
112.7582 0.99929
112.7717 1.00200
112.7852 1.00010
112.7987 0.99783
112.8122 0.99974
112.8257 0.99735
112.8392 1.00019
112.8527 0.99910
112.8662 0.99811
112.8797 0.99596
112.8932 1.00440
112.9067 0.99976
112.9202 1.00346
112.9337 0.99829
112.9472 0.98578
