100.6000 0.98686
100.6135 0.98225
100.6270 0.98366
100.6405 0.98573
100.6540 0.99797
100.6675 0.99986
100.6810 1.00036
100.6945 0.99834
100.7080 0.99738
100.7215 1.00039
100.7350 1.00199
100.7485 0.99871
100.7620 0.99933
100.7755 1.00329
100.7890 0.99888
100.8025 0.99897
100.8160 1.00481
100.8295 0.99694
100.8430 1.00159
100.8565 0.99599
100.8700 0.99881
100.8835 1.00301
101.6449 0.99909
101.6584 0.99793
101.6719 1.00172
101.6854 1.00126
101.6989 0.99661
101.7124 0.99716
101.7259 1.00223
101.7394 0.99953
101.7529 1.00103
101.7664 0.99884
101.7799 1.00086
101.7934 0.99763
101.8069 1.00318
101.8204 1.00028
101.8339 0.99700
101.8474 1.00222
101.8609 0.99995
101.8744 0.99992
101.8879 0.99598
101.9014 1.00016
101.9149 1.00007
101.9284 1.00177
102.6435 0.98592
102.6570 0.98738
102.6705 1.00037
102.6840 1.00522
102.6975 1.00072
102.7110 0.99794
102.7245 1.00154
102.7380 1.00085
102.7515 0.99536
102.7650 0.99977
102.7785 1.00196
102.7920 1.00160
102.8055 0.99932
102.8190 0.99757
102.8325 1.00098
102.8460 0.99771
102.8595 1.00265
102.8730 0.99939
102.8865 0.99815
102.9000 0.99886
102.9135 0.99838
102.9270 0.99888
103.6288 0.99968
103.6423 1.00125
103.6558 1.00107
103.6693 1.00254
103.6828 0.99874
103.6963 0.99810
103.7098 1.00284
103.7233 1.00180
103.7368 1.00324
103.7503 0.99683
103.7638 1.00235
103.7773 0.99643
103.7908 1.00221
103.8043 0.99884
103.8178 0.99757
103.8313 1.00197
103.8448 0.99941
103.8583 1.00361
103.8718 1.00248
103.8853 0.99656
103.8988 0.99587
103.9123 0.99738
104.6290 0.98224
104.6425 0.98588
104.6560 0.98939
104.6695 0.98490
104.6830 0.98522
104.6965 0.99920
104.7100 0.99825
104.7235 0.99850
104.7370 0.99736
104.7505 0.99718
104.7640 1.00014
104.7775 1.00324
104.7910 1.00105
104.8045 1.00095
104.8180 1.00050
104.8315 0.99827
104.8450 1.00037
104.8585 0.99916
104.8720 1.00188
104.8855 1.00246
104.8990 1.00251
104.9125 1.00073
105.6455 0.99705
105.6590 0.99936
105.6725 1.00280
105.6860 1.00047
105.6995 0.99794
105.7130 0.99838
105.7265 0.99851
105.7400 1.00121
105.7535 1.00054
105.7670 0.99993
105.7805 1.00505
105.7940 1.00069
105.8075 1.00041
105.8210 1.00094
105.8345 1.00088
105.8480 1.00348
105.8615 1.00040
105.8750 0.99983
105.8885 0.99917
105.9020 1.00042
105.9155 0.99991
105.9290 1.00141
106.6323 0.98427
106.6458 0.98600
106.6593 0.98444
106.6728 0.98499
106.6863 0.98973
106.6998 0.98848
106.7133 1.00059
106.7268 1.00179
106.7403 0.99956
106.7538 0.99621
106.7673 1.00106
106.7808 0.99940
106.7943 0.99756
106.8078 0.99539
106.8213 1.00281
106.8348 1.00107
106.8483 1.00103
106.8618 0.99849
106.8753 0.99999
106.8888 1.00270
106.9023 0.99884
106.9158 1.00044
107.6236 0.99781
107.6371 1.00139
107.6506 0.99827
107.6641 0.99991
107.6776 0.99762
107.6911 1.00298
107.7046 0.99998
107.7181 1.00256
107.7316 1.00328
107.7451 1.00026
107.7586 0.99969
107.7721 1.00052
107.7856 0.99971
107.7991 1.00145
107.8126 1.00178
107.8261 0.99946
107.8396 0.99956
107.8531 1.00183
107.8666 1.00268
107.8801 0.99907
107.8936 0.99770
107.9071 0.99781
108.6194 0.99751
108.6329 0.98646
108.6464 0.98629
108.6599 0.98501
108.6734 0.98426
108.6869 0.98626
108.7004 0.98375
108.7139 0.98354
108.7274 0.98681
108.7409 0.99817
108.7544 0.99826
108.7679 1.00104
108.7814 0.99938
108.7949 0.99801
108.8084 0.99968
108.8219 0.99947
108.8354 0.99854
108.8489 1.00052
108.8624 1.00134
108.8759 1.00205
108.8894 0.99744
108.9029 1.00021
109.6378 1.00174
109.6513 0.99844
109.6648 0.99915
109.6783 1.00207
109.6918 1.00148
109.7053 0.99620
109.7188 1.00049
109.7323 0.99881
109.7458 1.00283
109.7593 0.99999
109.7728 1.00278
109.7863 1.00161
109.7998 1.00202
109.8133 0.99983
109.8268 0.99924
109.8403 0.99843
109.8538 1.00072
109.8673 1.00310
109.8808 1.00372
109.8943 1.00006
109.9078 0.99911
109.9213 0.99984
110.6059 0.99759
110.6194 0.99672
110.6329 0.99896
110.6464 1.00544
110.6599 0.98812
110.6734 0.98727
110.6869 0.98435
110.7004 0.98549
110.7139 0.98467
110.7274 0.98714
110.7409 0.98603
110.7544 0.99616
110.7679 1.00162
110.7814 1.00180
110.7949 0.99892
110.8084 0.99850
110.8219 1.00112
110.8354 0.99884
110.8489 1.00057
110.8624 1.00007
110.8759 0.99893
110.8894 0.99768
111.6473 1.00406
111.6608 0.99834
111.6743 1.00321
111.6878 1.00087
111.7013 0.99912
111.7148 0.99722
111.7283 0.99899
111.7418 0.99580
111.7553 0.99877
111.7688 0.99851
111.7823 0.99867
111.7958 0.99968
111.8093 0.99977
111.8228 0.99986
111.8363 1.00105
111.8498 1.00146
111.8633 1.00078
111.8768 0.99691
111.8903 0.99853
111.9038 1.00237
111.9173 1.00116
111.9308 1.00031
