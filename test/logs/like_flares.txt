100.5709 1.0027
100.5844 0.9929
100.5979 0.9987
100.6114 1.0050
100.6249 0.9987
100.6384 0.9958
100.6519 1.0005
100.6654 1.0004
100.6789 0.9963
100.6924 1.0033
100.7059 0.9999
100.7194 1.0035
100.7329 0.9976
100.7464 1.0053
100.7599 1.0029
100.7734 0.9990
100.7869 1.0011
100.8004 1.0000
100.8139 1.0023
100.8274 0.9943
100.8409 1.0027
100.8544 1.0038
100.8679 0.9930
100.8814 0.9973
101.5584 0.9940
101.5719 0.9985
101.5854 0.9983
101.5989 0.9980
101.6124 1.0062
101.6259 1.0035
101.6394 0.9901
101.6529 1.0016
101.6664 1.0035
101.6799 1.0043
101.6934 1.0026
101.7069 0.9938
101.7204 1.0029
101.7339 1.0003
101.7474 1.0047
101.7609 1.0016
101.7744 0.9954
101.7879 1.0060
101.8014 0.9963
101.8149 1.0037
101.8284 1.0015
101.8419 0.9984
101.8554 0.9929
101.8689 0.9974
102.5711 0.9985
102.5846 1.0018
102.5981 1.0004
102.6116 0.9981
102.6251 0.9970
102.6386 0.9977
102.6521 0.9985
102.6656 0.9995
102.6791 0.9964
102.6926 0.9944
102.7061 0.9989
102.7196 1.0024
102.7331 1.0033
102.7466 0.9979
102.7601 0.9999
102.7736 1.0004
102.7871 1.0001
102.8006 0.9972
102.8141 0.9977
102.8276 1.0005
102.8411 0.9968
102.8546 0.9964
102.8681 0.9996
102.8816 1.0011
103.5895 1.0005
103.6030 0.9997
103.6165 0.9958
103.6300 0.9982
103.6435 0.9960
103.6570 1.0028
103.6705 1.0039
103.6840 0.9990
103.6975 0.9985
103.7110 1.0012
103.7245 1.0000
103.7380 1.0017
103.7515 1.0216
103.7650 1.0213
103.7785 1.0220
103.7920 1.0168
103.8055 1.0223
103.8190 1.0136
103.8325 1.0204
103.8460 1.0191
103.8595 1.0012
103.8730 0.9994
103.8865 1.0008
103.9000 0.9943
104.5763 0.9990
104.5898 1.0007
104.6033 1.0037
104.6168 1.0022
104.6303 1.0002
104.6438 1.0037
104.6573 0.9998
104.6708 1.0018
104.6843 0.9986
104.6978 1.0046
104.7113 0.9970
104.7248 1.0002
104.7383 0.9962
104.7518 1.0003
104.7653 0.9968
104.7788 0.9997
104.7923 1.0049
104.8058 0.9990
104.8193 1.0003
104.8328 1.0026
104.8463 1.0011
104.8598 1.0026
104.8733 1.0049
104.8868 1.0009
105.5727 0.9944
105.5862 1.0030
105.5997 0.9981
105.6132 1.0035
105.6267 1.0035
105.6402 0.9984
105.6537 0.9978
105.6672 0.9981
105.6807 1.0050
105.6942 0.9999
105.7077 0.9991
105.7212 1.0027
105.7347 0.9970
105.7482 0.9980
105.7617 0.9981
105.7752 0.9997
105.7887 0.9958
105.8022 0.9979
105.8157 1.0003
105.8292 0.9967
105.8427 0.9967
105.8562 1.0012
105.8697 0.9967
105.8832 0.9992
106.5505 0.9992
106.5640 1.0089
106.5775 1.0016
106.5910 0.9970
106.6045 1.0000
106.6180 0.9979
106.6315 0.9996
106.6450 1.0036
106.6585 0.9998
106.6720 0.9993
106.6855 0.9936
106.6990 1.0012
106.7125 0.9928
106.7260 0.9939
106.7395 1.0053
106.7530 1.0038
106.7665 1.0004
106.7800 0.9994
106.7935 0.9951
106.8070 0.9988
106.8205 1.0008
106.8340 1.0043
106.8475 1.0031
106.8610 0.9957
107.5671 1.0035
107.5806 1.0013
107.5941 1.0014
107.6076 1.0035
107.6211 0.9997
107.6346 1.0028
107.6481 0.9947
107.6616 0.9985
107.6751 1.0030
107.6886 0.9995
107.7021 1.0050
107.7156 1.0002
107.7291 0.9973
107.7426 1.0043
107.7561 1.0004
107.7696 0.9993
107.7831 0.9997
107.7966 0.9976
107.8101 0.9988
107.8236 1.0024
107.8371 0.9978
107.8506 0.9995
107.8641 0.9976
107.8776 1.0001
108.5550 1.0000
108.5685 1.0045
108.5820 0.9993
108.5955 1.0019
108.6090 0.9986
108.6225 1.0016
108.6360 1.0053
108.6495 0.9995
108.6630 1.0014
108.6765 1.0220
108.6900 1.0165
108.7035 1.0214
108.7170 1.0171
108.7305 1.0224
108.7440 1.0201
108.7575 1.0183
108.7710 1.0183
108.7845 0.9993
108.7980 0.9974
108.8115 0.9994
108.8250 1.0020
108.8385 0.9942
108.8520 1.0030
108.8655 0.9992
109.5747 1.0023
109.5882 1.0041
109.6017 1.0006
109.6152 0.9969
109.6287 0.9978
109.6422 1.0045
109.6557 1.0000
109.6692 0.9946
109.6827 0.9995
109.6962 1.0022
109.7097 1.0000
109.7232 1.0020
109.7367 1.0015
109.7502 1.0001
109.7637 0.9968
109.7772 1.0001
109.7907 1.0022
109.8042 0.9981
109.8177 1.0033
109.8312 1.0061
109.8447 1.0025
109.8582 1.0012
109.8717 1.0002
109.8852 0.9974
110.5886 0.9999
110.6021 0.9974
110.6156 1.0044
110.6291 0.9949
110.6426 0.9983
110.6561 0.9999
110.6696 1.0044
110.6831 1.0034
110.6966 1.0033
110.7101 0.9972
110.7236 1.0008
110.7371 0.9947
110.7506 1.0002
110.7641 1.0021
110.7776 1.0039
110.7911 0.9958
110.8046 0.9978
110.8181 1.0009
110.8316 1.0027
110.8451 1.0015
110.8586 1.0017
110.8721 0.9989
110.8856 0.9997
110.8991 1.0007
111.5728 1.0042
111.5863 1.0017
111.5998 0.9969
111.6133 1.0002
111.6268 0.9999
111.6403 1.0025
111.6538 1.0056
111.6673 0.9956
111.6808 1.0000
111.6943 0.9979
111.7078 1.0007
111.7213 1.0027
111.7348 1.0051
111.7483 0.9950
111.7618 1.0005
111.7753 1.0042
111.7888 0.9976
111.8023 1.0023
111.8158 1.0016
111.8293 1.0045
111.8428 1.0014
111.8563 0.9930
111.8698 0.9968
111.8833 1.0003
