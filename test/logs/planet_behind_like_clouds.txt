100.5551 0.9998
100.5686 0.9992
100.5821 1.0001
100.5956 1.0075
100.6091 1.0007
100.6226 1.0028
100.6361 0.9979
100.6496 1.0006
100.6631 0.9987
100.6766 1.0000
100.6901 1.0004
100.7036 0.9992
100.7171 1.0000
100.7306 1.0004
100.7441 0.9998
100.7576 1.0020
100.7711 1.0016
100.7846 0.9989
100.7981 1.0012
100.8116 1.0010
100.8251 1.0007
100.8386 1.0000
100.8521 0.9986
100.8656 0.9987
101.5764 0.9984
101.5899 1.0026
101.6034 0.9971
101.6169 1.0000
101.6304 1.0021
101.6439 0.9985
101.6574 1.0005
101.6709 1.0006
101.6844 1.0022
101.6979 0.9872
101.7114 0.9896
101.7249 0.9925
101.7384 0.9852
101.7519 0.9865
101.7654 0.9892
101.7789 0.9869
101.7924 0.9975
101.8059 1.0032
101.8194 1.0022
101.8329 1.0026
101.8464 1.0025
101.8599 1.0018
101.8734 0.9986
101.8869 0.9953
102.5837 0.9987
102.5972 1.0000
102.6107 1.0014
102.6242 1.0020
102.6377 0.9992
102.6512 1.0000
102.6647 1.0020
102.6782 0.9986
102.6917 0.9996
102.7052 0.9987
102.7187 1.0000
102.7322 1.0003
102.7457 0.9991
102.7592 1.0013
102.7727 0.9983
102.7862 1.0009
102.7997 1.0021
102.8132 0.9964
102.8267 1.0009
102.8402 1.0018
102.8537 1.0015
102.8672 1.0026
102.8807 1.0013
102.8942 0.9998
103.5807 0.9999
103.5942 1.0003
103.6077 1.0002
103.6212 0.9982
103.6347 1.0010
103.6482 1.0019
103.6617 1.0002
103.6752 1.0020
103.6887 0.9980
103.7022 1.0007
103.7157 0.9986
103.7292 0.9991
103.7427 1.0007
103.7562 1.0005
103.7697 1.0019
103.7832 1.0015
103.7967 0.9977
103.8102 1.0028
103.8237 0.9969
103.8372 0.9999
103.8507 1.0007
103.8642 0.9999
103.8777 1.0011
103.8912 1.0001
104.5655 0.9970
104.5790 0.9985
104.5925 0.9969
104.6060 1.0042
104.6195 1.0038
104.6330 1.0001
104.6465 1.0010
104.6600 1.0040
104.6735 1.0051
104.6870 1.0011
104.7005 1.0004
104.7140 0.9939
104.7275 0.9989
104.7410 0.9994
104.7545 1.0021
104.7680 0.9996
104.7815 1.0024
104.7950 1.0014
104.8085 0.9977
104.8220 1.0000
104.8355 1.0006
104.8490 1.0008
104.8625 0.9981
104.8760 0.9989
105.5551 0.9970
105.5686 0.9892
105.5821 0.9875
105.5956 0.9858
105.6091 0.9865
105.6226 0.9892
105.6361 0.9882
105.6496 0.9893
105.6631 0.9991
105.6766 1.0003
105.6901 0.9995
105.7036 0.9969
105.7171 0.9997
105.7306 0.9997
105.7441 0.9986
105.7576 1.0016
105.7711 1.0044
105.7846 1.0029
105.7981 1.0001
105.8116 0.9976
105.8251 0.9996
105.8386 0.9987
105.8521 1.0003
105.8656 1.0024
106.5798 0.9999
106.5933 0.9998
106.6068 0.9967
106.6203 0.9971
106.6338 0.9998
106.6473 0.9954
106.6608 1.0014
106.6743 0.9998
106.6878 0.9993
106.7013 1.0024
106.7148 1.0019
106.7283 0.9997
106.7418 1.0036
106.7553 0.9986
106.7688 0.9972
106.7823 0.9997
106.7958 1.0034
106.8093 0.9991
106.8228 0.9989
106.8363 1.0037
106.8498 1.0006
106.8633 0.9898
106.8768 0.9917
106.8903 0.9870
107.5625 0.9993
107.5760 1.0027
107.5895 1.0017
107.6030 0.9975
107.6165 1.0030
107.6300 0.9987
107.6435 1.0012
107.6570 0.9975
107.6705 0.8987
107.6840 0.9014
107.6975 0.8978
107.7110 0.9002
107.7245 0.9007
107.7380 0.9987
107.7515 1.0030
107.7650 1.0014
107.7785 0.9997
107.7920 1.0021
107.8055 1.0028
107.8190 1.0025
107.8325 0.9998
107.8460 1.0016
107.8595 1.0008
107.8730 0.9978
108.5611 1.0016
108.5746 0.9987
108.5881 0.9967
108.6016 1.0040
108.6151 1.0008
108.6286 0.9968
108.6421 1.0000
108.6556 1.0037
108.6691 0.9969
108.6826 0.9979
108.6961 0.9976
108.7096 1.0026
108.7231 1.0005
108.7366 0.9981
108.7501 0.9980
108.7636 0.9971
108.7771 1.0045
108.7906 0.9998
108.8041 1.0002
108.8176 0.9989
108.8311 0.9977
108.8446 0.9981
108.8581 1.0019
108.8716 1.0012
109.5847 1.0038
109.5982 0.9974
109.6117 1.0023
109.6252 1.0015
109.6387 1.0019
109.6522 0.9978
109.6657 0.9998
109.6792 1.0005
109.6927 1.0035
109.7062 0.9981
109.7197 0.9989
109.7332 0.9984
109.7467 1.0017
109.7602 0.9968
109.7737 0.9996
109.7872 0.9973
109.8007 0.9993
109.8142 1.0015
109.8277 0.9989
109.8412 1.0014
109.8547 0.9990
109.8682 0.9999
109.8817 0.9997
109.8952 0.9982
110.5564 0.9999
110.5699 1.0020
110.5834 0.9968
110.5969 1.0015
110.6104 1.0011
110.6239 1.0008
110.6374 0.9997
110.6509 1.0012
110.6644 1.0000
110.6779 0.9990
110.6914 1.0024
110.7049 1.0008
110.7184 0.9997
110.7319 0.9843
110.7454 0.9864
110.7589 0.9874
110.7724 0.9904
110.7859 0.9858
110.7994 0.9855
110.8129 0.9883
110.8264 1.0063
110.8399 0.9973
110.8534 1.0010
110.8669 0.9996
111.5631 0.9990
111.5766 1.0007
111.5901 1.0001
111.6036 0.9993
111.6171 1.0020
111.6306 0.9983
111.6441 0.9984
111.6576 0.9986
111.6711 1.0024
111.6846 0.9990
111.6981 1.0036
111.7116 0.9973
111.7251 0.9980
111.7386 0.9946
111.7521 0.9981
111.7656 1.0001
111.7791 1.0014
111.7926 0.9980
111.8061 0.9989
111.8196 1.0028
111.8331 0.9990
111.8466 1.0002
111.8601 1.0012
111.8736 0.9980
112.5889 0.9954
112.6024 0.9990
112.6159 0.9997
112.6294 1.0014
112.6429 0.9966
112.6564 0.9994
112.6699 1.0013
112.6834 0.9974
112.6969 1.0014
112.7104 1.0014
112.7239 1.0019
112.7374 1.0004
112.7509 1.0017
112.7644 0.9994
112.7779 0.9991
112.7914 0.9974
112.8049 1.0019
112.8184 1.0024
112.8319 1.0011
112.8454 1.0006
112.8589 0.9991
112.8724 0.9995
112.8859 1.0021
112.8994 0.9995
113.5752 1.0009
113.5887 0.9998
113.6022 1.0006
113.6157 1.0000
113.6292 0.9976
113.6427 0.9983
113.6562 1.0019
113.6697 0.9998
113.6832 1.0027
113.6967 0.9990
113.7102 0.9988
113.7237 1.0002
113.7372 1.0002
113.7507 1.0019
113.7642 0.9989
113.7777 1.0016
113.7912 1.0007
113.8047 0.9982
113.8182 0.9996
113.8317 0.9996
113.8452 1.0020
113.8587 1.0024
113.8722 1.0013
113.8857 0.9989
114.5513 1.0002
114.5648 1.0019
114.5783 0.9983
114.5918 1.0019
114.6053 0.9871
114.6188 0.9907
114.6323 0.9888
114.6458 0.9846
114.6593 0.9879
114.6728 0.9854
114.6863 0.9877
114.6998 1.0038
114.7133 0.9990
114.7268 1.0038
114.7403 0.9973
114.7538 1.0009
114.7673 0.9971
114.7808 1.0000
114.7943 0.9986
114.8078 1.0022
114.8213 0.9998
114.8348 0.9981
114.8483 0.9982
114.8618 0.9987
115.5688 0.9981
115.5823 1.0017
115.5958 0.9997
115.6093 0.9988
115.6228 1.0023
115.6363 1.0030
115.6498 1.0030
115.6633 1.0019
115.6768 1.0001
115.6903 0.9986
115.7038 0.9990
115.7173 0.9988
115.7308 1.0010
115.7443 0.9991
115.7578 1.0004
115.7713 1.0004
115.7848 0.9997
115.7983 0.9986
115.8118 0.9978
115.8253 1.0051
115.8388 0.9997
115.8523 0.9967
115.8658 0.9975
115.8793 0.9987
116.5504 1.0007
116.5639 0.9983
116.5774 1.0013
116.5909 0.9984
116.6044 1.0001
116.6179 1.0000
116.6314 1.0009
116.6449 0.9999
116.6584 0.9977
116.6719 0.9998
116.6854 1.0032
116.6989 0.9997
116.7124 1.0043
116.7259 0.9995
116.7394 0.9990
116.7529 1.0005
116.7664 1.0019
116.7799 1.0025
116.7934 1.0028
116.8069 0.9991
116.8204 0.9985
116.8339 1.0022
116.8474 0.9992
116.8609 0.9987
117.5778 1.0001
117.5913 1.0005
117.6048 1.0021
117.6183 1.0009
117.6318 0.9995
117.6453 0.9987
117.6588 0.9975
117.6723 1.0019
117.6858 0.9998
117.6993 1.0024
117.7128 0.9984
117.7263 0.9089
117.7398 0.9107
117.7533 0.9127
117.7668 0.9096
117.7803 0.9988
117.7938 1.0010
117.8073 0.9973
117.8208 1.0023
117.8343 0.9974
117.8478 0.9968
117.8613 1.0001
117.8748 0.9989
117.8883 1.0027
118.5533 0.9867
118.5668 1.0020
118.5803 1.0023
118.5938 0.9980
118.6073 1.0034
118.6208 0.9978
118.6343 1.0027
118.6478 0.9995
118.6613 0.9983
118.6748 0.9985
118.6883 1.0006
118.7018 1.0035
118.7153 0.9991
118.7288 0.9992
118.7423 1.0001
118.7558 1.0014
118.7693 0.9995
118.7828 0.9973
118.7963 1.0009
118.8098 1.0029
118.8233 0.9985
118.8368 0.9994
118.8503 0.9941
118.8638 1.0021
119.5556 1.0002
119.5691 1.0027
119.5826 1.0024
119.5961 0.9962
119.6096 0.9972
119.6231 1.0020
119.6366 1.0015
119.6501 1.0013
119.6636 1.0018
119.6771 0.9977
119.6906 0.9974
119.7041 1.0009
119.7176 0.9975
119.7311 1.0002
119.7446 1.0041
119.7581 0.9964
119.7716 0.9890
119.7851 0.9912
119.7986 0.9905
119.8121 0.9871
119.8256 0.9861
119.8391 0.9880
119.8526 0.9854
119.8661 1.0003
