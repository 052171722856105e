100.5685 1.0030 0.00415
100.5820 1.0014 0.00066
100.5955 1.0035 0.00194
100.6090 0.9928 0.00371
100.6225 1.0019 0.00288
100.6360 1.0021 0.00243
100.6495 1.0017 0.00198
100.6630 1.0020 0.00342
100.6765 1.0046 0.00213
100.6900 1.0000 0.00308
100.7035 1.0007 0.00339
100.7170 0.9993 0.00324
100.7305 1.0016 0.00142
100.7440 0.9955 0.00039
100.7575 1.0013 0.00113
100.7710 1.0016 0.00319
100.7845 0.9982 0.00427
100.7980 1.0004 0.00179
100.8115 1.0012 0.00475
100.8250 0.9963 0.00651
100.8385 1.0000 0.00103
100.8520 0.9967 0.00255
100.8655 1.0053 0.00368
100.8790 1.0000 0.00322
101.5616 1.0014 0.00358
101.5751 0.9952 0.00335
101.5886 0.9980 0.00296
101.6021 1.0040 0.00281
101.6156 0.9992 0.00148
101.6291 1.0008 0.00217
101.6426 1.0024 0.00130
101.6561 0.9986 0.00205
101.6696 1.0003 0.00165
101.6831 0.9967 0.00110
101.6966 0.9966 0.00330
101.7101 0.9986 0.00480
101.7236 1.0008 0.00204
101.7371 1.0062 0.00139
101.7506 1.0009 0.00249
101.7641 1.0018 0.00257
101.7776 1.0021 0.00179
101.7911 1.0027 0.00159
101.8046 1.0019 0.00376
101.8181 0.9996 0.00107
101.8316 1.0017 0.00151
101.8451 1.0030 0.00250
101.8586 0.9997 0.00286
101.8721 1.0021 0.00328
102.5533 1.0038 0.00287
102.5668 0.9985 0.00166
102.5803 0.9990 0.00421
102.5938 0.9963 0.00438
102.6073 0.9996 0.00475
102.6208 1.0001 0.00301
102.6343 0.9968 0.00411
102.6478 1.0050 0.00424
102.6613 1.0003 0.00240
102.6748 0.9996 0.00490
102.6883 1.0059 0.00144
102.7018 0.9992 0.00315
102.7153 1.0012 0.00195
102.7288 1.0002 0.00142
102.7423 0.9947 0.00114
102.7558 1.0006 0.00273
102.7693 1.0036 0.00657
102.7828 1.0002 0.00150
102.7963 1.0025 0.00096
102.8098 0.9985 0.00089
102.8233 0.9970 0.00052
102.8368 1.0089 0.00262
102.8503 0.9989 0.00357
102.8638 1.0023 0.00249
103.5744 0.9953 0.00300
103.5879 0.9984 0.00147
103.6014 0.9940 0.00124
103.6149 0.9978 0.00185
103.6284 1.0028 0.00085
103.6419 0.9999 0.00398
103.6554 0.9986 0.00289
103.6689 0.9993 0.00344
103.6824 1.0026 0.00257
103.6959 0.9993 0.00066
103.7094 1.0021 0.00281
103.7229 1.0025 0.00395
103.7364 0.9952 0.00237
103.7499 0.9997 0.00353
103.7634 1.0059 0.00393
103.7769 0.9957 0.00338
103.7904 1.0047 0.00426
103.8039 1.0006 0.00457
103.8174 0.9973 0.00371
103.8309 0.9987 0.00374
103.8444 1.0005 0.00109
103.8579 1.0032 0.00399
103.8714 1.0048 0.00143
103.8849 0.9978 0.00139
104.5510 1.0038 0.00197
104.5645 1.0008 0.00102
104.5780 0.9971 0.00315
104.5915 1.0046 0.00185
104.6050 1.0002 0.00421
104.6185 0.9993 0.00320
104.6320 1.0007 0.00155
104.6455 1.0013 0.00349
104.6590 0.9997 0.00097
104.6725 0.9972 0.00205
104.6860 0.9961 0.00308
104.6995 1.0013 0.00194
104.7130 0.9997 0.00206
104.7265 1.0019 0.00146
104.7400 0.9991 0.00190
104.7535 1.0024 0.00499
104.7670 0.9973 0.00006
104.7805 1.0034 0.00279
104.7940 1.0012 0.00094
104.8075 1.0003 0.00149
104.8210 1.0007 0.00307
104.8345 1.0008 0.00115
104.8480 0.9953 0.00167
104.8615 0.9985 0.00177
105.5524 0.9974 0.00063
105.5659 1.0004 0.00429
105.5794 0.9968 0.00185
105.5929 0.9973 0.00370
105.6064 1.0002 0.00372
105.6199 0.9975 0.00384
105.6334 1.0002 0.00038
105.6469 1.0025 0.00139
105.6604 1.0035 0.00168
105.6739 1.0013 0.00410
105.6874 1.0026 0.00357
105.7009 0.9959 0.00533
105.7144 1.0045 0.00296
105.7279 1.0013 0.00053
105.7414 0.9984 0.00160
105.7549 0.9998 0.00365
105.7684 0.9983 0.00109
105.7819 1.0022 0.00296
105.7954 0.9982 0.00357
105.8089 0.9973 0.00483
105.8224 1.0006 0.00391
105.8359 1.0013 0.00134
105.8494 1.0009 0.00099
105.8629 0.9957 0.00193
106.5712 0.9969 0.00135
106.5847 1.0018 0.00180
106.5982 0.9973 0.00175
106.6117 0.9994 0.00342
106.6252 1.0004 0.00289
106.6387 0.9989 0.00098
106.6522 1.0040 0.00290
106.6657 0.9996 0.00504
106.6792 0.9989 0.00272
106.6927 0.9960 0.00200
106.7062 1.0014 0.00015
106.7197 0.9976 0.00214
106.7332 1.0069 0.00191
106.7467 1.0002 0.00417
106.7602 0.9973 0.00311
106.7737 1.0021 0.00269
106.7872 1.0018 0.00101
106.8007 1.0019 0.00226
106.8142 1.0026 0.00121
106.8277 1.0003 0.00107
106.8412 1.0002 0.00296
106.8547 1.0017 0.00057
106.8682 0.9969 0.00161
106.8817 0.9991 0.00346
107.5717 0.9994 0.00422
107.5852 1.0046 0.00300
107.5987 1.0013 0.00216
107.6122 0.9991 0.00241
107.6257 1.0015 0.00541
107.6392 0.9982 0.00278
107.6527 1.0036 0.00305
107.6662 1.0007 0.00220
107.6797 1.0026 0.00232
107.6932 0.9979 0.00124
107.7067 0.9974 0.00178
107.7202 0.9974 0.00345
107.7337 1.0022 0.00215
107.7472 0.9961 0.00425
107.7607 0.9941 0.00180
107.7742 0.9984 0.00253
107.7877 1.0045 0.00263
107.8012 1.0017 0.00210
107.8147 0.9968 0.00227
107.8282 0.9996 0.00242
107.8417 1.0015 0.00032
107.8552 0.9966 0.00442
107.8687 1.0012 0.00192
107.8822 1.0047 0.00283
108.5743 0.9975 0.00252
108.5878 1.0016 0.00087
108.6013 1.0004 0.00115
108.6148 0.9961 0.00064
108.6283 1.0007 0.00133
108.6418 0.9967 0.00170
108.6553 0.9971 0.00151
108.6688 0.9971 0.00144
108.6823 0.9987 0.00038
108.6958 1.0000 0.00105
108.7093 1.0006 0.00116
108.7228 0.9978 0.00035
108.7363 0.9953 0.00112
108.7498 0.9980 0.00180
108.7633 0.9989 0.00355
108.7768 1.0021 0.00083
108.7903 0.9995 0.00229
108.8038 1.0010 0.00055
108.8173 0.9993 0.00174
108.8308 0.9951 0.00285
108.8443 1.0049 0.00208
108.8578 1.0023 0.00346
108.8713 0.9978 0.00119
108.8848 1.0019 0.00426
109.5890 0.9977 0.00228
109.6025 1.0025 0.00178
109.6160 0.9969 0.00465
109.6295 1.0001 0.00504
109.6430 1.0088 0.00583
109.6565 1.0053 0.00149
109.6700 0.9955 0.00089
109.6835 0.9988 0.00077
109.6970 1.0026 0.00500
109.7105 1.0047 0.00167
109.7240 0.9975 0.00169
109.7375 1.0033 0.00365
109.7510 0.9967 0.00265
109.7645 0.9966 0.00456
109.7780 1.0037 0.00333
109.7915 1.0027 0.00379
109.8050 0.9948 0.00148
109.8185 1.0021 0.00290
109.8320 0.9946 0.00437
109.8455 0.9942 0.00150
109.8590 0.9973 0.00195
109.8725 0.9965 0.00219
109.8860 0.9991 0.00093
109.8995 0.9963 0.00165
110.5890 1.0006 0.00329
110.6025 1.0009 0.00268
110.6160 1.0051 0.00419
110.6295 1.0000 0.00182
110.6430 0.9969 0.00200
110.6565 0.9963 0.00328
110.6700 0.9986 0.00112
110.6835 1.0057 0.00236
110.6970 1.0009 0.00631
110.7105 1.0000 0.00357
110.7240 1.0044 0.00440
110.7375 1.0072 0.00100
110.7510 0.9975 0.00287
110.7645 1.0012 0.00302
110.7780 1.0002 0.00218
110.7915 0.9980 0.00304
110.8050 1.0031 0.00641
110.8185 0.9972 0.00196
110.8320 0.9998 0.00252
110.8455 1.0014 0.00263
110.8590 1.0013 0.00451
110.8725 0.9975 0.00205
110.8860 1.0004 0.00189
110.8995 0.9993 0.00259
111.5718 0.9957 0.00402
111.5853 0.9992 0.00271
111.5988 0.9978 0.00152
111.6123 0.9993 0.00524
111.6258 0.9972 0.00583
111.6393 1.0005 0.00185
111.6528 1.0006 0.00300
111.6663 0.9955 0.00027
111.6798 0.9932 0.00054
111.6933 1.0019 0.00156
111.7068 0.9991 0.00311
111.7203 0.9992 0.00111
111.7338 0.9998 0.00410
111.7473 0.9932 0.00076
111.7608 0.9991 0.00028
111.7743 0.9987 0.00174
111.7878 0.9990 0.00222
111.8013 1.0013 0.00209
111.8148 0.9947 0.00119
111.8283 1.0012 0.00285
111.8418 0.9988 0.00170
111.8553 0.9995 0.00072
111.8688 1.0008 0.00240
111.8823 0.9993 0.00466
