100.5792 0.9994 0.00300
100.5927 1.0005 0.00300
100.6062 1.0017 0.00300
100.6197 1.0005 0.00300
100.6332 1.0055 0.00300
100.6467 1.0080 0.00300
100.6602 0.9987 0.00300
100.6737 1.0005 0.00300
100.6872 1.0020 0.00300
100.7007 1.0033 0.00300
100.7142 1.0059 0.00300
100.7277 1.0100 0.00300
100.7412 1.0007 0.00300
100.7547 1.0014 0.00300
100.7682 1.0034 0.00300
100.7817 0.9982 0.00300
100.7952 1.0052 0.00300
100.8087 1.0036 0.00300
100.8222 1.0006 0.00300
100.8357 0.9996 0.00300
100.8492 1.0044 0.00300
100.8627 1.0030 0.00300
100.8762 1.0043 0.00300
100.8897 1.0002 0.00300
101.5510 0.9813 0.00300
101.5645 0.9859 0.00300
101.5780 0.9827 0.00300
101.5915 0.9857 0.00300
101.6050 0.9827 0.00300
101.6185 0.9834 0.00300
101.6320 0.9834 0.00300
101.6455 0.9850 0.00300
101.6590 0.9834 0.00300
101.6725 0.9823 0.00300
101.6860 0.9822 0.00300
101.6995 0.9852 0.00300
101.7130 0.9851 0.00300
101.7265 0.9835 0.00300
101.7400 0.9862 0.00300
101.7535 0.9817 0.00300
101.7670 0.9865 0.00300
101.7805 0.9866 0.00300
101.7940 0.9800 0.00300
101.8075 0.9864 0.00300
101.8210 0.9860 0.00300
101.8345 0.9837 0.00300
101.8480 0.9819 0.00300
101.8615 0.9819 0.00300
102.5548 1.0076 0.00600
102.5683 1.0227 0.00600
102.5818 1.0210 0.00600
102.5953 1.0247 0.00600
102.6088 1.0205 0.00600
102.6223 1.0226 0.00600
102.6358 1.0241 0.00600
102.6493 1.0256 0.00600
102.6628 1.0145 0.00600
102.6763 1.0241 0.00600
102.6898 1.0219 0.00600
102.7033 1.0230 0.00600
102.7168 1.0204 0.00600
102.7303 1.0238 0.00600
102.7438 1.0235 0.00600
102.7573 1.0206 0.00600
102.7708 1.0229 0.00600
102.7843 1.0243 0.00600
102.7978 1.0223 0.00600
102.8113 1.0230 0.00600
102.8248 1.0251 0.00600
102.8383 1.0260 0.00600
102.8518 1.0272 0.00600
102.8653 1.0252 0.00600
103.5734 0.9884 0.00300
103.5869 0.9857 0.00300
103.6004 0.9934 0.00300
103.6139 0.9878 0.00300
103.6274 0.9876 0.00300
103.6409 0.9879 0.00300
103.6544 0.9935 0.00300
103.6679 0.9879 0.00300
103.6814 0.9870 0.00300
103.6949 0.9870 0.00300
103.7084 0.9884 0.00300
103.7219 0.9878 0.00300
103.7354 0.9913 0.00300
103.7489 0.9917 0.00300
103.7624 0.9914 0.00300
103.7759 0.9912 0.00300
103.7894 0.9911 0.00300
103.8029 0.9893 0.00300
103.8164 0.9881 0.00300
103.8299 0.9843 0.00300
103.8434 0.9934 0.00300
103.8569 0.9856 0.00300
103.8704 0.9903 0.00300
103.8839 0.9914 0.00300
104.5707 0.9935 0.00300
104.5842 0.9916 0.00300
104.5977 0.9901 0.00300
104.6112 0.9970 0.00300
104.6247 0.9866 0.00300
104.6382 0.9919 0.00300
104.6517 0.9954 0.00300
104.6652 1.0004 0.00300
104.6787 0.9917 0.00300
104.6922 0.9898 0.00300
104.7057 0.9915 0.00300
104.7192 0.9920 0.00300
104.7327 0.9970 0.00300
104.7462 0.9936 0.00300
104.7597 0.9904 0.00300
104.7732 0.9932 0.00300
104.7867 0.9900 0.00300
104.8002 0.9981 0.00300
104.8137 0.9935 0.00300
104.8272 0.9931 0.00300
104.8407 0.9901 0.00300
104.8542 0.9943 0.00300
104.8677 0.9936 0.00300
104.8812 0.9907 0.00300
105.5684 1.0058 0.00600
105.5819 1.0108 0.00600
105.5954 1.0077 0.00600
105.6089 1.0035 0.00600
105.6224 1.0072 0.00600
105.6359 1.0072 0.00600
105.6494 1.0078 0.00600
105.6629 1.0037 0.00600
105.6764 1.0031 0.00600
105.6899 1.0052 0.00600
105.7034 1.0088 0.00600
105.7169 1.0095 0.00600
105.7304 1.0070 0.00600
105.7439 1.0073 0.00600
105.7574 1.0109 0.00600
105.7709 1.0074 0.00600
105.7844 1.0046 0.00600
105.7979 1.0094 0.00600
105.8114 1.0111 0.00600
105.8249 1.0026 0.00600
105.8384 1.0090 0.00600
105.8519 1.0098 0.00600
105.8654 1.0085 0.00600
105.8789 1.0059 0.00600
106.5656 1.0059 0.00300
106.5791 1.0069 0.00300
106.5926 1.0079 0.00300
106.6061 1.0074 0.00300
106.6196 1.0057 0.00300
106.6331 1.0066 0.00300
106.6466 1.0079 0.00300
106.6601 1.0013 0.00300
106.6736 1.0094 0.00300
106.6871 1.0148 0.00300
106.7006 1.0060 0.00300
106.7141 1.0102 0.00300
106.7276 1.0079 0.00300
106.7411 1.0106 0.00300
106.7546 1.0148 0.00300
106.7681 1.0115 0.00300
106.7816 1.0061 0.00300
106.7951 1.0136 0.00300
106.8086 1.0121 0.00300
106.8221 1.0037 0.00300
106.8356 1.0019 0.00300
106.8491 0.9948 0.00300
106.8626 0.9967 0.00300
106.8761 0.9932 0.00300
107.5856 1.0103 0.00300
107.5991 1.0105 0.00300
107.6126 1.0105 0.00300
107.6261 1.0056 0.00300
107.6396 1.0085 0.00300
107.6531 1.0088 0.00300
107.6666 1.0084 0.00300
107.6801 1.0073 0.00300
107.6936 1.0064 0.00300
107.7071 1.0081 0.00300
107.7206 1.0116 0.00300
107.7341 1.0097 0.00300
107.7476 1.0142 0.00300
107.7611 1.0091 0.00300
107.7746 1.0120 0.00300
107.7881 1.0103 0.00300
107.8016 1.0047 0.00300
107.8151 1.0045 0.00300
107.8286 1.0091 0.00300
107.8421 1.0127 0.00300
107.8556 1.0090 0.00300
107.8691 1.0140 0.00300
107.8826 1.0113 0.00300
107.8961 1.0113 0.00300
108.5851 0.9926 0.00600
108.5986 0.9980 0.00600
108.6121 0.9966 0.00600
108.6256 0.9919 0.00600
108.6391 0.9980 0.00600
108.6526 0.9966 0.00600
108.6661 0.9940 0.00600
108.6796 0.9983 0.00600
108.6931 0.9934 0.00600
108.7066 0.9949 0.00600
108.7201 0.9944 0.00600
108.7336 0.9933 0.00600
108.7471 0.9947 0.00600
108.7606 0.9952 0.00600
108.7741 0.9977 0.00600
108.7876 0.9924 0.00600
108.8011 0.9895 0.00600
108.8146 0.9902 0.00600
108.8281 0.9977 0.00600
108.8416 0.9934 0.00600
108.8551 0.9946 0.00600
108.8686 0.9927 0.00600
108.8821 0.9978 0.00600
108.8956 0.9913 0.00600
109.5517 1.0070 0.00300
109.5652 1.0012 0.00300
109.5787 1.0088 0.00300
109.5922 1.0042 0.00300
109.6057 1.0010 0.00300
109.6192 1.0074 0.00300
109.6327 1.0008 0.00300
109.6462 1.0088 0.00300
109.6597 1.0035 0.00300
109.6732 1.0042 0.00300
109.6867 1.0051 0.00300
109.7002 1.0064 0.00300
109.7137 1.0052 0.00300
109.7272 1.0061 0.00300
109.7407 1.0094 0.00300
109.7542 1.0076 0.00300
109.7677 0.9910 0.00300
109.7812 0.9901 0.00300
109.7947 0.9889 0.00300
109.8082 0.9885 0.00300
109.8217 0.9867 0.00300
109.8352 0.9872 0.00300
109.8487 1.0031 0.00300
109.8622 1.0070 0.00300
110.5790 1.0090 0.00300
110.5925 1.0092 0.00300
110.6060 1.0017 0.00300
110.6195 1.0065 0.00300
110.6330 1.0054 0.00300
110.6465 1.0038 0.00300
110.6600 1.0041 0.00300
110.6735 1.0054 0.00300
110.6870 1.0029 0.00300
110.7005 1.0090 0.00300
110.7140 1.0079 0.00300
110.7275 1.0033 0.00300
110.7410 1.0050 0.00300
110.7545 1.0072 0.00300
110.7680 1.0119 0.00300
110.7815 1.0108 0.00300
110.7950 1.0083 0.00300
110.8085 1.0074 0.00300
110.8220 1.0106 0.00300
110.8355 1.0090 0.00300
110.8490 1.0072 0.00300
110.8625 1.0096 0.00300
110.8760 1.0076 0.00300
110.8895 1.0046 0.00300
111.5755 1.0095 0.00600
111.5890 1.0082 0.00600
111.6025 1.0054 0.00600
111.6160 1.0090 0.00600
111.6295 1.0116 0.00600
111.6430 1.0049 0.00600
111.6565 1.0085 0.00600
111.6700 1.0070 0.00600
111.6835 1.0040 0.00600
111.6970 1.0090 0.00600
111.7105 1.0114 0.00600
111.7240 1.0076 0.00600
111.7375 1.0141 0.00600
111.7510 1.0097 0.00600
111.7645 1.0133 0.00600
111.7780 1.0023 0.00600
111.7915 1.0084 0.00600
111.8050 1.0057 0.00600
111.8185 1.0075 0.00600
111.8320 1.0090 0.00600
111.8455 1.0082 0.00600
111.8590 1.0098 0.00600
111.8725 1.0065 0.00600
111.8860 1.0060 0.00600
112.5748 1.0101 0.00300
112.5883 1.0068 0.00300
112.6018 1.0034 0.00300
112.6153 1.0047 0.00300
112.6288 1.0057 0.00300
112.6423 1.0073 0.00300
112.6558 1.0018 0.00300
112.6693 1.0048 0.00300
112.6828 0.9922 0.00030
112.6963 0.9869 0.00300
112.7098 0.9939 0.00300
112.7233 0.9906 0.00300
112.7368 0.9901 0.00300
112.7503 0.9918 0.00300
112.7638 1.0052 0.00300
112.7773 1.0036 0.00300
112.7908 1.0072 0.00300
112.8043 1.0046 0.00300
112.8178 1.0133 0.00300
112.8313 1.0046 0.00300
112.8448 1.0084 0.00300
112.8583 1.0076 0.00300
112.8718 1.0054 0.00300
112.8853 1.0122 0.00300
