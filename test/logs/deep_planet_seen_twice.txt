100.5551 1.0044 1.730
100.5631 0.9984 1.665
100.5711 0.9989 1.604
100.5791 1.0005 1.546
100.5871 1.0046 1.492
100.5951 0.9979 1.440
100.6031 0.9968 1.392
100.6111 1.0061 1.346
100.6191 0.9943 1.305
100.6271 0.9977 1.266
100.6351 1.0008 1.230
100.6431 1.0058 1.198
100.6511 0.9961 1.169
100.6591 0.9916 1.143
100.6671 1.0009 1.120
100.6751 0.9974 1.100
100.6831 0.9978 1.084
100.6911 1.0004 1.071
100.6991 0.9997 1.061
100.7071 0.9999 1.054
100.7151 0.9977 1.051
100.7231 1.0029 1.050
100.7311 1.0035 1.053
100.7391 0.9991 1.059
100.7471 0.9976 1.068
100.7551 1.0012 1.081
100.7631 1.0004 1.096
100.7711 0.9959 1.115
100.7791 0.9975 1.137
100.7871 1.0020 1.163
100.7951 0.9986 1.191
100.8031 0.9978 1.223
100.8111 0.9994 1.257
100.8191 0.9987 1.296
100.8271 0.9987 1.337
100.8351 0.9929 1.381
100.8431 1.0038 1.429
100.8511 0.9991 1.480
100.8591 0.9959 1.534
100.8671 1.0013 1.591
101.5504 1.0118 1.769
101.5584 1.0109 1.703
101.5664 1.0128 1.640
101.5744 1.0107 1.580
101.5824 1.0119 1.523
101.5904 1.0051 1.470
101.5984 1.0151 1.420
101.6064 1.0118 1.373
101.6144 1.0109 1.329
101.6224 1.0163 1.288
101.6304 1.0139 1.251
101.6384 1.0125 1.216
101.6464 1.0140 1.185
101.6544 1.0089 1.158
101.6624 1.0150 1.133
101.6704 1.0141 1.112
101.6784 1.0160 1.093
101.6864 1.0145 1.078
101.6944 1.0128 1.066
101.7024 1.0186 1.058
101.7104 1.0175 1.052
101.7184 1.0138 1.050
101.7264 1.0185 1.051
101.7344 1.0133 1.055
101.7424 1.0140 1.063
101.7504 1.0174 1.073
101.7584 1.0153 1.087
101.7664 1.0158 1.104
101.7744 1.0173 1.124
101.7824 1.0182 1.147
101.7904 1.0160 1.174
101.7984 1.0140 1.204
101.8064 1.0223 1.237
101.8144 1.0161 1.273
101.8224 1.0102 1.312
101.8304 1.0123 1.355
101.8384 1.0129 1.400
101.8464 1.0163 1.449
101.8544 1.0134 1.502
101.8624 1.0085 1.557
102.5669 1.0024 1.636
102.5749 0.9990 1.576
102.5829 1.0006 1.520
102.5909 0.9984 1.467
102.5989 0.9990 1.417
102.6069 0.9974 1.370
102.6149 0.9983 1.326
102.6229 0.9921 1.286
102.6309 0.9962 1.248
102.6389 0.9962 1.214
102.6469 1.0029 1.184
102.6549 1.0027 1.156
102.6629 1.0043 1.132
102.6709 1.0058 1.110
102.6789 1.0004 1.092
102.6869 1.0046 1.077
102.6949 1.0074 1.066
102.7029 1.0016 1.057
102.7109 1.0050 1.052
102.7189 1.0012 1.050
102.7269 0.9969 1.051
102.7349 1.0020 1.056
102.7429 0.9990 1.063
102.7509 1.0017 1.074
102.7589 0.9999 1.088
102.7669 1.0022 1.105
102.7749 0.9946 1.125
102.7829 1.0070 1.149
102.7909 1.0046 1.176
102.7989 0.9991 1.206
102.8069 0.9972 1.239
102.8149 0.9995 1.275
102.8229 1.0012 1.315
102.8309 1.0001 1.357
102.8389 0.9995 1.403
102.8469 0.9920 1.453
102.8549 0.9940 1.505
102.8629 1.0008 1.561
102.8709 0.9970 1.619
102.8789 0.9911 1.681
103.5766 0.9702 1.564
103.5846 0.9679 1.508
103.5926 0.9706 1.456
103.6006 0.9697 1.406
103.6086 0.9675 1.360
103.6166 0.9735 1.317
103.6246 0.9726 1.278
103.6326 0.9717 1.241
103.6406 0.9783 1.208
103.6486 0.9732 1.177
103.6566 0.9746 1.150
103.6646 0.8971 1.127
103.6726 0.8956 1.106
103.6806 0.8971 1.089
103.6886 0.8964 1.075
103.6966 0.8954 1.064
103.7046 0.8996 1.056
103.7126 0.8946 1.051
103.7206 0.8989 1.050
103.7286 0.8958 1.052
103.7366 0.8953 1.057
103.7446 0.9723 1.065
103.7526 0.9772 1.077
103.7606 0.9733 1.091
103.7686 0.9787 1.109
103.7766 0.9703 1.130
103.7846 0.9720 1.154
103.7926 0.9672 1.182
103.8006 0.9777 1.212
103.8086 0.9729 1.246
103.8166 0.9716 1.283
103.8246 0.9726 1.324
103.8326 0.9760 1.367
103.8406 0.9660 1.414
103.8486 0.9667 1.463
103.8566 0.9712 1.516
103.8646 0.9690 1.573
103.8726 0.9645 1.632
103.8806 0.9708 1.695
103.8886 0.9720 1.761
104.5732 0.9850 1.589
104.5812 0.9840 1.532
104.5892 0.9830 1.478
104.5972 0.9832 1.427
104.6052 0.9838 1.379
104.6132 0.9833 1.335
104.6212 0.9886 1.294
104.6292 0.9873 1.256
104.6372 0.9830 1.221
104.6452 0.9887 1.190
104.6532 0.9880 1.162
104.6612 0.9916 1.136
104.6692 0.9866 1.115
104.6772 0.9866 1.096
104.6852 0.9852 1.080
104.6932 0.9876 1.068
104.7012 0.9887 1.059
104.7092 0.9878 1.053
104.7172 0.9865 1.050
104.7252 0.9889 1.051
104.7332 0.9876 1.054
104.7412 0.9880 1.061
104.7492 0.9844 1.071
104.7572 0.9878 1.085
104.7652 0.9841 1.101
104.7732 0.9846 1.121
104.7812 0.9876 1.144
104.7892 0.9935 1.170
104.7972 0.9901 1.199
104.8052 0.9870 1.231
104.8132 0.9865 1.267
104.8212 0.9899 1.306
104.8292 0.9910 1.348
104.8372 0.9905 1.393
104.8452 0.9862 1.442
104.8532 0.9873 1.494
104.8612 0.9856 1.548
104.8692 0.9856 1.607
104.8772 0.9839 1.668
104.8852 0.9856 1.732
105.5732 1.0059 1.589
105.5812 0.9998 1.532
105.5892 0.9972 1.478
105.5972 1.0054 1.427
105.6052 1.0015 1.379
105.6132 1.0017 1.335
105.6212 1.0070 1.294
105.6292 1.0082 1.256
105.6372 0.9986 1.221
105.6452 1.0030 1.190
105.6532 1.0104 1.162
105.6612 1.0059 1.136
105.6692 1.0031 1.115
105.6772 1.0124 1.096
105.6852 1.0089 1.080
105.6932 1.0076 1.068
105.7012 1.0039 1.059
105.7092 1.0061 1.053
105.7172 1.0106 1.050
105.7252 1.0112 1.051
105.7332 1.0101 1.054
105.7412 1.0059 1.061
105.7492 1.0056 1.071
105.7572 1.0083 1.085
105.7652 1.0051 1.101
105.7732 1.0147 1.121
105.7812 1.0009 1.144
105.7892 1.0115 1.170
105.7972 1.0093 1.199
105.8052 1.0033 1.231
105.8132 1.0044 1.267
105.8212 1.0128 1.306
105.8292 1.0007 1.348
105.8372 1.0033 1.393
105.8452 0.9989 1.442
105.8532 1.0096 1.494
105.8612 0.9985 1.548
105.8692 1.0003 1.607
105.8772 0.9979 1.668
105.8852 0.9987 1.732
106.5749 0.9887 1.576
106.5829 0.9927 1.520
106.5909 0.9938 1.467
106.5989 0.9880 1.417
106.6069 0.9979 1.370
106.6149 0.9953 1.326
106.6229 0.9946 1.286
106.6309 1.0031 1.248
106.6389 0.9972 1.214
106.6469 0.9951 1.184
106.6549 0.9975 1.156
106.6629 0.9998 1.132
106.6709 1.0010 1.110
106.6789 0.9986 1.092
106.6869 0.9964 1.077
106.6949 0.9971 1.066
106.7029 0.9968 1.057
106.7109 0.9962 1.052
106.7189 0.9994 1.050
106.7269 0.9979 1.051
106.7349 0.9996 1.056
106.7429 0.9967 1.063
106.7509 0.9964 1.074
106.7589 0.9982 1.088
106.7669 0.9975 1.105
106.7749 1.0017 1.125
106.7829 0.9951 1.149
106.7909 0.9980 1.176
106.7989 0.9968 1.206
106.8069 0.9924 1.239
106.8149 0.9980 1.275
106.8229 0.9957 1.315
106.8309 0.9881 1.357
106.8389 0.9955 1.403
106.8469 0.9958 1.453
106.8549 0.9897 1.505
106.8629 0.9963 1.561
106.8709 0.9907 1.619
106.8789 0.9858 1.681
106.8869 0.9899 1.746
107.5783 0.9910 1.552
107.5863 0.9913 1.497
107.5943 0.9968 1.445
107.6023 0.9932 1.396
107.6103 0.9906 1.351
107.6183 0.9993 1.309
107.6263 0.9968 1.269
107.6343 0.9987 1.234
107.6423 0.9971 1.201
107.6503 0.9959 1.171
107.6583 0.9995 1.145
107.6663 0.9934 1.122
107.6743 0.9954 1.102
107.6823 0.9987 1.086
107.6903 0.9992 1.072
107.6983 0.9915 1.062
107.7063 1.0001 1.055
107.7143 1.0008 1.051
107.7223 0.9947 1.050
107.7303 0.9969 1.053
107.7383 0.9972 1.058
107.7463 0.9994 1.067
107.7543 0.9931 1.079
107.7623 0.9948 1.095
107.7703 0.9995 1.113
107.7783 0.9981 1.135
107.7863 0.9993 1.160
107.7943 0.9920 1.188
107.8023 0.9960 1.219
107.8103 0.9955 1.254
107.8183 0.9943 1.292
107.8263 0.9872 1.332
107.8343 0.9996 1.377
107.8423 0.9945 1.424
107.8503 0.9995 1.474
107.8583 0.9952 1.528
107.8663 0.9937 1.585
107.8743 0.9965 1.645
107.8823 0.9962 1.709
107.8903 0.9897 1.775
108.5554 0.9898 1.727
108.5634 0.9989 1.663
108.5714 0.9957 1.602
108.5794 0.9974 1.544
108.5874 0.9934 1.490
108.5954 0.9965 1.438
108.6034 0.9956 1.390
108.6114 0.9963 1.345
108.6194 0.9997 1.303
108.6274 0.9998 1.264
108.6354 0.9994 1.229
108.6434 0.9994 1.197
108.6514 0.9949 1.168
108.6594 0.9974 1.142
108.6674 1.0012 1.119
108.6754 0.9992 1.100
108.6834 0.9183 1.083
108.6914 0.9216 1.070
108.6994 0.9182 1.061
108.7074 0.9190 1.054
108.7154 0.9234 1.051
108.7234 0.9199 1.050
108.7314 0.9249 1.053
108.7394 0.9223 1.059
108.7474 0.9230 1.069
108.7554 0.9237 1.081
108.7634 0.9937 1.097
108.7714 0.9999 1.116
108.7794 0.9959 1.138
108.7874 0.9980 1.164
108.7954 0.9987 1.192
108.8034 1.0023 1.224
108.8114 0.9980 1.259
108.8194 1.0025 1.297
108.8274 0.9954 1.338
108.8354 0.9961 1.383
108.8434 0.9960 1.431
108.8514 0.9978 1.482
108.8594 0.9940 1.536
108.8674 0.9915 1.593
109.5785 1.0109 1.551
109.5865 1.0110 1.496
109.5945 1.0117 1.444
109.6025 1.0114 1.395
109.6105 1.0158 1.350
109.6185 1.0159 1.308
109.6265 1.0137 1.269
109.6345 1.0197 1.233
109.6425 1.0110 1.200
109.6505 1.0142 1.171
109.6585 1.0142 1.145
109.6665 1.0134 1.122
109.6745 1.0141 1.102
109.6825 1.0133 1.085
109.6905 1.0188 1.072
109.6985 1.0206 1.062
109.7065 1.0136 1.055
109.7145 1.0126 1.051
109.7225 1.0206 1.050
109.7305 1.0200 1.053
109.7385 1.0117 1.059
109.7465 1.0096 1.068
109.7545 1.0171 1.080
109.7625 1.0175 1.095
109.7705 1.0129 1.114
109.7785 1.0158 1.136
109.7865 1.0118 1.161
109.7945 1.0174 1.189
109.8025 1.0118 1.220
109.8105 1.0158 1.255
109.8185 1.0169 1.293
109.8265 1.0173 1.334
109.8345 1.0094 1.378
109.8425 1.0080 1.425
109.8505 1.0066 1.476
109.8585 1.0142 1.530
109.8665 1.0074 1.587
109.8745 1.0107 1.647
109.8825 1.0063 1.710
109.8905 1.0081 1.777
110.5658 0.9989 1.644
110.5738 0.9998 1.584
110.5818 1.0007 1.527
110.5898 1.0021 1.474
110.5978 1.0048 1.423
110.6058 1.0008 1.376
110.6138 1.0038 1.332
110.6218 1.0044 1.291
110.6298 0.9990 1.253
110.6378 1.0070 1.219
110.6458 1.0040 1.188
110.6538 1.0046 1.160
110.6618 1.0060 1.135
110.6698 1.0080 1.113
110.6778 1.0090 1.095
110.6858 1.0098 1.079
110.6938 1.0064 1.067
110.7018 1.0107 1.058
110.7098 1.0100 1.053
110.7178 1.0076 1.050
110.7258 1.0087 1.051
110.7338 1.0111 1.055
110.7418 1.0099 1.062
110.7498 1.0105 1.072
110.7578 1.0084 1.086
110.7658 1.0113 1.102
110.7738 1.0142 1.122
110.7818 1.0085 1.145
110.7898 1.0018 1.172
110.7978 1.0113 1.201
110.8058 1.0038 1.234
110.8138 1.0007 1.270
110.8218 0.9971 1.309
110.8298 1.0048 1.351
110.8378 1.0060 1.397
110.8458 1.0048 1.446
110.8538 0.9998 1.498
110.8618 1.0042 1.553
110.8698 0.9987 1.611
110.8778 0.9960 1.673
111.5580 1.0002 1.706
111.5660 0.9994 1.643
111.5740 1.0027 1.583
111.5820 1.0023 1.526
111.5900 1.0045 1.472
111.5980 1.0020 1.422
111.6060 1.0019 1.375
111.6140 1.0070 1.331
111.6220 1.0035 1.290
111.6300 1.0099 1.253
111.6380 1.0052 1.218
111.6460 1.0043 1.187
111.6540 1.0068 1.159
111.6620 1.0114 1.134
111.6700 1.0113 1.112
111.6780 1.0059 1.094
111.6860 1.0003 1.079
111.6940 1.0114 1.067
111.7020 1.0092 1.058
111.7100 1.0081 1.053
111.7180 1.0088 1.050
111.7260 1.0051 1.051
111.7340 1.0117 1.055
111.7420 1.0091 1.062
111.7500 1.0115 1.073
111.7580 1.0074 1.086
111.7660 1.0066 1.103
111.7740 1.0082 1.123
111.7820 1.0125 1.146
111.7900 1.0091 1.173
111.7980 0.9988 1.202
111.8060 1.0057 1.235
111.8140 1.0069 1.271
111.8220 1.0049 1.310
111.8300 1.0064 1.352
111.8380 1.0037 1.398
111.8460 1.0042 1.447
111.8540 1.0022 1.499
111.8620 0.9983 1.554
111.8700 1.0009 1.613
