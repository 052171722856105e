100.5576 1.0069
100.5711 1.0060
100.5846 1.0043
100.5981 1.0068
100.6116 1.0057
100.6251 1.0050
100.6386 1.0072
100.6521 1.0046
100.6656 1.0052
100.6791 1.0044
100.6926 0.9978
100.7061 0.9976
100.7196 0.9961
100.7331 0.9958
100.7466 0.9961
100.7601 0.9958
100.7736 1.0057
100.7871 1.0061
100.8006 1.0069
100.8141 1.0064
100.8276 1.0065
100.8411 1.0078
100.8546 1.0069
100.8681 1.0065
101.5523 1.0012
101.5658 1.0024
101.5793 1.0041
101.5928 1.0027
101.6063 1.0022
101.6198 1.0036
101.6333 1.0028
101.6468 1.0043
101.6603 1.0041
101.6738 1.0027
101.6873 1.0030
101.7008 1.0009
101.7143 1.0037
101.7278 1.0016
101.7413 1.0025
101.7548 1.0028
101.7683 1.0015
101.7818 1.0043
101.7953 1.0015
101.8088 1.0035
101.8223 1.0029
101.8358 1.0043
101.8493 1.0033
101.8628 1.0047
102.5700 1.0006
102.5835 1.0019
102.5970 1.0018
102.6105 1.0023
102.6240 1.0010
102.6375 0.9994
102.6510 1.0009
102.6645 1.0002
102.6780 0.9997
102.6915 1.0007
102.7050 0.9989
102.7185 0.9995
102.7320 1.0005
102.7455 1.0006
102.7590 0.9989
102.7725 1.0001
102.7860 0.9990
102.7995 1.0007
102.8130 0.9999
102.8265 0.9998
102.8400 1.0007
102.8535 0.9996
102.8670 1.0009
102.8805 1.0004
103.5664 0.9908
103.5799 0.9913
103.5934 0.9902
103.6069 0.9920
103.6204 0.9917
103.6339 0.9915
103.6474 0.9927
103.6609 0.9907
103.6744 0.9928
103.6879 0.9926
103.7014 0.9920
103.7149 0.9907
103.7284 0.9921
103.7419 0.9912
103.7554 0.9909
103.7689 0.9918
103.7824 0.9920
103.7959 0.9909
103.8094 0.9916
103.8229 0.9953
103.8364 0.9907
103.8499 0.9922
103.8634 0.9914
103.8769 0.9910
104.5648 1.0042
104.5783 1.0077
104.5918 1.0071
104.6053 1.0039
104.6188 1.0054
104.6323 1.0044
104.6458 1.0033
104.6593 1.0057
104.6728 1.0049
104.6863 1.0062
104.6998 1.0064
104.7133 1.0056
104.7268 1.0063
104.7403 1.0045
104.7538 1.0053
104.7673 1.0042
104.7808 1.0066
104.7943 1.0063
104.8078 1.0065
104.8213 1.0043
104.8348 1.0061
104.8483 1.0065
104.8618 1.0046
104.8753 1.0070
105.5607 0.9905
105.5742 0.9895
105.5877 0.9901
105.6012 0.9995
105.6147 1.0004
105.6282 1.0000
105.6417 1.0007
105.6552 1.0011
105.6687 1.0009
105.6822 1.0000
105.6957 1.0012
105.7092 1.0008
105.7227 0.9999
105.7362 0.9977
105.7497 1.0004
105.7632 1.0002
105.7767 1.0000
105.7902 1.0003
105.8037 1.0001
105.8172 1.0007
105.8307 1.0011
105.8442 0.9989
105.8577 0.9993
105.8712 1.0002
106.5509 0.9961
106.5644 0.9960
106.5779 0.9957
106.5914 0.9948
106.6049 0.9968
106.6184 0.9946
106.6319 0.9948
106.6454 0.9946
106.6589 0.9961
106.6724 0.9956
106.6859 0.9944
106.6994 0.9952
106.7129 0.9848
106.7264 0.9865
106.7399 0.9864
106.7534 0.9850
106.7669 0.9854
106.7804 0.9855
106.7939 0.9862
106.8074 0.9960
106.8209 0.9957
106.8344 0.9956
106.8479 0.9952
106.8614 0.9946
107.5546 1.0068
107.5681 1.0076
107.5816 1.0066
107.5951 1.0071
107.6086 1.0063
107.6221 1.0070
107.6356 1.0064
107.6491 1.0069
107.6626 1.0077
107.6761 1.0060
107.6896 1.0065
107.7031 1.0064
107.7166 1.0076
107.7301 1.0071
107.7436 1.0069
107.7571 1.0069
107.7706 1.0078
107.7841 1.0090
107.7976 1.0067
107.8111 1.0075
107.8246 1.0072
107.8381 1.0062
107.8516 1.0058
107.8651 1.0065
108.5706 0.9969
108.5841 0.9969
108.5976 0.9981
108.6111 0.9963
108.6246 0.9965
108.6381 0.9964
108.6516 0.9967
108.6651 0.9975
108.6786 0.9969
108.6921 0.9953
108.7056 0.9983
108.7191 0.9971
108.7326 0.9956
108.7461 0.9977
108.7596 0.9975
108.7731 0.9972
108.7866 0.9974
108.8001 0.9950
108.8136 0.9970
108.8271 0.9962
108.8406 0.9980
108.8541 1.0000
108.8676 0.9972
108.8811 0.9966
109.5729 0.9899
109.5864 0.9905
109.5999 0.9903
109.6134 0.9895
109.6269 0.9908
109.6404 0.9901
109.6539 0.9889
109.6674 0.9896
109.6809 0.9885
109.6944 0.9887
109.7079 0.9919
109.7214 0.9903
109.7349 0.9924
109.7484 0.9914
109.7619 0.9895
109.7754 0.9904
109.7889 0.9903
109.8024 0.9906
109.8159 0.9906
109.8294 0.9910
109.8429 0.9904
109.8564 0.9921
109.8699 0.9909
109.8834 0.9910
110.5735 0.9952
110.5870 0.9951
110.6005 0.9962
110.6140 0.9947
110.6275 0.9350
110.6410 0.9369
110.6545 0.9355
110.6680 0.9350
110.6815 0.9961
110.6950 0.9954
110.7085 0.9980
110.7220 0.9947
110.7355 0.9949
110.7490 0.9953
110.7625 0.9970
110.7760 0.9946
110.7895 0.9964
110.8030 0.9966
110.8165 0.9962
110.8300 0.9952
110.8435 0.9968
110.8570 0.9967
110.8705 0.9953
110.8840 0.9962
111.5556 0.9952
111.5691 0.9963
111.5826 0.9926
111.5961 0.9944
111.6096 0.9958
111.6231 0.9952
111.6366 1.0029
111.6501 1.0035
111.6636 1.0043
111.6771 1.0027
111.6906 1.0023
111.7041 1.0038
111.7176 1.0043
111.7311 1.0040
111.7446 1.0053
111.7581 1.0044
111.7716 1.0047
111.7851 1.0054
111.7986 1.0050
111.8121 1.0032
111.8256 1.0038
111.8391 1.0043
111.8526 1.0026
111.8661 1.0041
112.5731 0.9934
112.5866 0.9947
112.6001 0.9959
112.6136 0.9948
112.6271 0.9936
112.6406 0.9939
112.6541 0.9952
112.6676 0.9947
112.6811 0.9948
112.6946 0.9927
112.7081 0.9945
112.7216 0.9939
112.7351 0.9929
112.7486 0.9854
112.7621 0.9865
112.7756 0.9830
112.7891 0.9831
112.8026 0.9850
112.8161 0.9837
112.8296 0.9829
112.8431 0.9943
112.8566 0.9940
112.8701 0.9934
112.8836 0.9950
113.5537 0.9967
113.5672 0.9989
113.5807 0.9991
113.5942 0.9976
113.6077 0.9967
113.6212 0.9969
113.6347 0.9982
113.6482 0.9979
113.6617 0.9997
113.6752 0.9979
113.6887 0.9982
113.7022 0.9973
113.7157 0.9982
113.7292 0.9974
113.7427 0.9371
113.7562 0.9385
113.7697 0.9391
113.7832 0.9379
113.7967 1.0005
113.8102 0.9982
113.8237 0.9994
113.8372 0.9961
113.8507 0.9981
113.8642 0.9978
114.5653 1.0051
114.5788 1.0046
114.5923 1.0044
114.6058 1.0062
114.6193 1.0042
114.6328 1.0038
114.6463 1.0056
114.6598 1.0056
114.6733 1.0048
114.6868 1.0054
114.7003 1.0032
114.7138 1.0052
114.7273 1.0045
114.7408 1.0054
114.7543 1.0047
114.7678 1.0037
114.7813 1.0048
114.7948 1.0057
114.8083 1.0036
114.8218 1.0046
114.8353 1.0056
114.8488 1.0048
114.8623 1.0046
114.8758 1.0040
115.5781 0.9920
115.5916 0.9924
115.6051 0.9922
115.6186 0.9919
115.6321 0.9904
115.6456 0.9919
115.6591 0.9921
115.6726 0.9915
115.6861 0.9910
115.6996 0.9916
115.7131 0.9914
115.7266 0.9902
115.7401 0.9908
115.7536 0.9902
115.7671 0.9902
115.7806 0.9910
115.7941 0.9907
115.8076 0.9914
115.8211 0.9906
115.8346 0.9923
115.8481 0.9909
115.8616 0.9917
115.8751 0.9910
115.8886 0.9918
