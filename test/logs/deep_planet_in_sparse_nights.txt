100.5641 0.9812 1.658
100.5766 0.9839 1.564
100.5891 0.9850 1.478
100.6016 0.9842 1.400
100.6141 0.9883 1.330
100.6266 0.9832 1.268
100.6391 0.9852 1.214
100.6516 0.9881 1.167
100.6641 0.9909 1.128
100.6766 0.9871 1.097
100.6891 0.9918 1.074
100.7016 0.9945 1.058
100.7141 0.9921 1.051
100.7266 0.9154 1.051
100.7391 0.9153 1.059
100.7516 0.9120 1.075
100.7641 0.9145 1.099
100.7766 0.9124 1.130
100.7891 0.9116 1.169
100.8016 0.9068 1.216
100.8141 0.9872 1.271
100.8266 0.9851 1.334
100.8391 0.9890 1.405
100.8516 0.9850 1.483
101.5519 0.9757 1.756
101.5644 0.9804 1.655
101.5769 0.9788 1.562
101.5894 0.9802 1.476
101.6019 0.9874 1.399
101.6144 0.9812 1.329
101.6269 0.9787 1.267
101.6394 0.9754 1.212
101.6519 0.9752 1.166
101.6644 0.9833 1.127
101.6769 0.9859 1.096
101.6894 0.9803 1.073
101.7019 0.9801 1.058
101.7144 0.9831 1.051
101.7269 0.9841 1.051
101.7394 0.9864 1.059
101.7519 0.9831 1.075
101.7644 0.9813 1.099
101.7769 0.9849 1.131
101.7894 0.9796 1.170
101.8019 0.9777 1.218
101.8144 0.9781 1.273
101.8269 0.9798 1.336
101.8394 0.9788 1.406
102.5599 1.0010 1.691
102.5724 1.0016 1.595
102.5849 1.0066 1.506
102.5974 1.0027 1.426
102.6099 1.0100 1.353
102.6224 1.0048 1.288
102.6349 1.0033 1.231
102.6474 1.0145 1.182
102.6599 1.0107 1.140
102.6724 1.0067 1.107
102.6849 1.0109 1.081
102.6974 1.0101 1.063
102.7099 1.0104 1.053
102.7224 1.0115 1.050
102.7349 1.0131 1.056
102.7474 1.0111 1.069
102.7599 1.0105 1.090
102.7724 1.0078 1.119
102.7849 1.0083 1.155
102.7974 1.0030 1.200
102.8099 0.9997 1.252
102.8224 1.0061 1.312
102.8349 1.0005 1.380
102.8474 1.0074 1.456
103.5514 1.0049 1.761
103.5639 1.0031 1.659
103.5764 1.0102 1.566
103.5889 1.0045 1.480
103.6014 1.0039 1.402
103.6139 1.0007 1.331
103.6264 1.0057 1.269
103.6389 1.0028 1.214
103.6514 1.0079 1.168
103.6639 1.0078 1.129
103.6764 1.0144 1.098
103.6889 1.0040 1.074
103.7014 1.0068 1.059
103.7139 1.0097 1.051
103.7264 1.0002 1.051
103.7389 1.0085 1.059
103.7514 1.0120 1.075
103.7639 1.0065 1.098
103.7764 1.0060 1.130
103.7889 1.0097 1.169
103.8014 1.0066 1.216
103.8139 1.0063 1.270
103.8264 1.0077 1.333
103.8389 1.0023 1.403
104.5889 1.0198 1.480
104.6014 1.0131 1.402
104.6139 1.0211 1.331
104.6264 1.0197 1.269
104.6389 1.0218 1.214
104.6514 1.0183 1.168
104.6639 1.0206 1.129
104.6764 1.0198 1.098
104.6889 1.0275 1.074
104.7014 1.0186 1.059
104.7139 1.0193 1.051
104.7264 1.0219 1.051
104.7389 1.0184 1.059
104.7514 1.0156 1.075
104.7639 1.0224 1.098
104.7764 1.0269 1.130
104.7889 1.0164 1.169
104.8014 1.0162 1.216
104.8139 1.0215 1.270
104.8264 1.0179 1.333
104.8389 1.0170 1.403
104.8514 1.0145 1.482
104.8639 1.0200 1.568
104.8764 1.0178 1.662
105.5868 0.9924 1.494
105.5993 0.9979 1.414
105.6118 0.9939 1.343
105.6243 0.9942 1.279
105.6368 0.9992 1.223
105.6493 0.9997 1.175
105.6618 0.9989 1.135
105.6743 1.0006 1.102
105.6868 1.0014 1.078
105.6993 1.0007 1.061
105.7118 0.9203 1.052
105.7243 0.9246 1.050
105.7368 0.9161 1.057
105.7493 0.9255 1.071
105.7618 0.9197 1.094
105.7743 0.9166 1.124
105.7868 0.9202 1.162
105.7993 1.0008 1.207
105.8118 0.9934 1.261
105.8243 0.9971 1.322
105.8368 0.9984 1.391
105.8493 0.9976 1.468
105.8618 0.9943 1.553
105.8743 0.9899 1.645
106.5602 0.9973 1.688
106.5727 0.9946 1.592
106.5852 1.0010 1.504
106.5977 0.9969 1.424
106.6102 1.0009 1.351
106.6227 0.9980 1.287
106.6352 1.0016 1.230
106.6477 1.0030 1.181
106.6602 0.9980 1.139
106.6727 1.0000 1.106
106.6852 1.0047 1.080
106.6977 0.9981 1.062
106.7102 0.9968 1.052
106.7227 0.9974 1.050
106.7352 1.0074 1.056
106.7477 1.0035 1.069
106.7602 0.9983 1.090
106.7727 1.0028 1.119
106.7852 0.9956 1.156
106.7977 0.9989 1.201
106.8102 1.0046 1.253
106.8227 0.9985 1.314
106.8352 0.9944 1.382
106.8477 0.9969 1.458
107.5844 1.0139 1.510
107.5969 1.0080 1.429
107.6094 1.0148 1.356
107.6219 1.0117 1.291
107.6344 1.0161 1.233
107.6469 1.0161 1.184
107.6594 1.0105 1.142
107.6719 1.0120 1.108
107.6844 1.0150 1.082
107.6969 1.0114 1.063
107.7094 1.0121 1.053
107.7219 1.0131 1.050
107.7344 1.0152 1.055
107.7469 1.0154 1.068
107.7594 1.0130 1.089
107.7719 1.0143 1.117
107.7844 1.0184 1.154
107.7969 1.0160 1.198
107.8094 1.0150 1.250
107.8219 1.0109 1.310
107.8344 1.0103 1.377
107.8469 1.0077 1.453
107.8594 1.0081 1.536
107.8719 1.0041 1.627
108.5778 1.0130 1.556
108.5903 1.0116 1.471
108.6028 1.0079 1.393
108.6153 1.0124 1.324
108.6278 1.0092 1.263
108.6403 1.0084 1.209
108.6528 1.0053 1.163
108.6653 1.0051 1.125
108.6778 1.0156 1.095
108.6903 1.0131 1.072
108.7028 1.0096 1.057
108.7153 1.0075 1.051
108.7278 1.0105 1.052
108.7403 1.0092 1.060
108.7528 1.0159 1.077
108.7653 1.0192 1.101
108.7778 1.0089 1.134
108.7903 1.0089 1.174
108.8028 1.0123 1.221
108.8153 1.0124 1.277
108.8278 1.0010 1.341
108.8403 1.0071 1.412
108.8528 1.0112 1.491
108.8653 1.0133 1.578
109.5676 0.9940 1.631
109.5801 0.9991 1.539
109.5926 1.0065 1.456
109.6051 1.0069 1.380
109.6176 1.0033 1.312
109.6301 1.0017 1.252
109.6426 1.0082 1.200
109.6551 1.0085 1.155
109.6676 1.0071 1.119
109.6801 1.0034 1.090
109.6926 1.0083 1.069
109.7051 1.0089 1.056
109.7176 1.0046 1.050
109.7301 1.0035 1.053
109.7426 1.0047 1.063
109.7551 1.0064 1.081
109.7676 1.0068 1.107
109.7801 1.0068 1.140
109.7926 1.0049 1.182
109.8051 1.0028 1.231
109.8176 1.0049 1.288
109.8301 1.0065 1.353
109.8426 1.0032 1.426
109.8551 1.0041 1.506
110.5795 0.9987 1.544
110.5920 1.0030 1.460
110.6045 1.0032 1.384
110.6170 1.0027 1.315
110.6295 1.0006 1.255
110.6420 0.9990 1.202
110.6545 1.0030 1.157
110.6670 1.0038 1.120
110.6795 1.0029 1.091
110.6920 1.0067 1.070
110.7045 0.9258 1.056
110.7170 0.9253 1.050
110.7295 0.9225 1.052
110.7420 0.9233 1.062
110.7545 0.9197 1.080
110.7670 0.9171 1.105
110.7795 0.9217 1.139
110.7920 0.9993 1.180
110.8045 1.0055 1.229
110.8170 0.9949 1.285
110.8295 1.0075 1.350
110.8420 0.9974 1.422
110.8545 0.9995 1.502
110.8670 0.9906 1.590
111.5805 0.9989 1.537
111.5930 1.0018 1.453
111.6055 0.9965 1.378
111.6180 1.0022 1.310
111.6305 1.0021 1.250
111.6430 1.0057 1.198
111.6555 1.0041 1.154
111.6680 1.0041 1.118
111.6805 1.0037 1.089
111.6930 1.0100 1.068
111.7055 1.0059 1.055
111.7180 1.0050 1.050
111.7305 0.9979 1.053
111.7430 1.0088 1.063
111.7555 1.0042 1.082
111.7680 1.0047 1.108
111.7805 1.0061 1.142
111.7930 1.0039 1.183
111.8055 1.0071 1.233
111.8180 1.0022 1.290
111.8305 1.0032 1.355
111.8430 1.0014 1.428
111.8555 1.0020 1.509
111.8680 1.0001 1.598
112.5535 0.9940 1.743
112.5660 0.9958 1.643
112.5785 0.9955 1.551
112.5910 1.0002 1.466
112.6035 0.9955 1.389
112.6160 0.9991 1.320
112.6285 1.0043 1.259
112.6410 0.9993 1.206
112.6535 1.0037 1.161
112.6660 0.9940 1.123
112.6785 0.9993 1.093
112.6910 0.9972 1.071
112.7035 0.9996 1.057
112.7160 1.0022 1.050
112.7285 0.9976 1.052
112.7410 1.0015 1.061
112.7535 1.0021 1.078
112.7660 0.9992 1.103
112.7785 0.9981 1.136
112.7910 0.9946 1.176
112.8035 0.9964 1.224
112.8160 0.9946 1.280
112.8285 0.9990 1.344
112.8410 0.9970 1.416
113.5707 0.9903 1.607
113.5832 0.9926 1.518
113.5957 0.9986 1.436
113.6082 0.9969 1.362
113.6207 1.0027 1.297
113.6332 1.0043 1.238
113.6457 1.0073 1.188
113.6582 1.0015 1.145
113.6707 1.0050 1.111
113.6832 1.0039 1.084
113.6957 1.0027 1.065
113.7082 1.0011 1.053
113.7207 1.0055 1.050
113.7332 1.0046 1.054
113.7457 1.0019 1.067
113.7582 1.0014 1.086
113.7707 0.9963 1.114
113.7832 1.0022 1.150
113.7957 1.0011 1.193
113.8082 0.9971 1.244
113.8207 1.0037 1.304
113.8332 0.9990 1.370
113.8457 0.9949 1.445
113.8582 0.9965 1.527
