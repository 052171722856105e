100.590 0.9490 0.0028 1.235
100.601 0.9527 0.0060 1.191
100.612 0.9487 0.0060 1.153
100.623 0.9493 0.0040 1.120
100.634 0.9550 0.0028 1.093
100.645 0.9546 0.0028 1.069
100.656 0.9485 0.0028 1.050
100.667 0.9509 0.0028 1.034
100.678 0.9480 0.0060 1.021
100.689 0.9580 0.0028 1.012
100.700 0.9553 0.0028 1.006
100.711 0.9627 0.0060 1.003
100.722 0.9503 0.0040 1.003
100.733 0.9569 0.0060 1.007
100.744 0.9536 0.0040 1.013
100.755 0.9591 0.0040 1.022
100.766 0.9570 0.0028 1.035
100.777 0.9576 0.0060 1.051
100.788 0.9418 0.0060 1.070
100.799 0.9485 0.0028 1.094
100.810 0.9526 0.0028 1.122
100.821 0.9524 0.0060 1.155
101.587 0.9453 0.0040 1.236
101.598 0.9537 0.0040 1.192
101.609 0.9616 0.0060 1.154
101.620 0.9551 0.0060 1.121
101.631 0.9591 0.0060 1.093
101.642 0.9480 0.0060 1.070
101.653 0.9476 0.0060 1.050
101.664 0.9593 0.0060 1.034
101.675 0.9566 0.0040 1.022
101.686 0.9567 0.0028 1.012
101.697 0.9542 0.0028 1.006
101.708 0.9559 0.0028 1.003
101.719 0.9585 0.0040 1.003
101.730 0.9550 0.0060 1.006
101.741 0.9603 0.0060 1.012
101.752 0.9523 0.0060 1.022
101.763 0.9522 0.0028 1.034
101.774 0.9580 0.0028 1.050
101.785 0.9530 0.0060 1.070
101.796 0.9563 0.0028 1.093
101.807 0.9494 0.0040 1.121
102.590 0.9637 0.0040 1.212
102.601 0.9623 0.0028 1.171
102.612 0.9853 0.0060 1.136
102.623 0.9577 0.0060 1.106
102.634 0.9659 0.0060 1.081
102.645 0.9727 0.0060 1.059
102.656 0.9696 0.0028 1.041
102.667 0.9901 0.0028 1.027
102.678 0.9640 0.0060 1.017
102.689 0.9784 0.0040 1.009
102.700 0.9990 0.0060 1.004
102.711 0.9740 0.0040 1.003
102.722 0.9648 0.0028 1.005
102.733 0.9826 0.0028 1.009
102.744 0.9851 0.0060 1.017
102.755 0.9728 0.0028 1.028
102.766 0.9830 0.0040 1.042
102.777 0.9712 0.0028 1.060
102.788 0.9829 0.0060 1.081
102.799 0.9783 0.0040 1.107
102.810 0.9927 0.0060 1.138
102.821 1.0011 0.0060 1.173
104.564 0.9335 0.0060 1.307
104.575 0.9474 0.0060 1.253
104.586 0.9392 0.0040 1.207
104.597 0.9383 0.0028 1.167
104.608 0.9418 0.0028 1.132
104.619 0.9397 0.0040 1.103
104.630 0.9440 0.0060 1.078
104.641 0.9412 0.0028 1.057
104.652 0.9460 0.0028 1.039
104.663 0.9484 0.0060 1.026
105.587 0.9662 0.0060 1.193
105.598 0.9730 0.0028 1.155
105.609 0.9723 0.0028 1.122
105.620 0.9708 0.0060 1.094
105.631 0.9672 0.0060 1.070
105.642 0.9764 0.0060 1.050
105.653 0.9824 0.0060 1.034
105.664 0.9766 0.0040 1.022
105.675 0.9799 0.0060 1.013
105.686 0.9754 0.0040 1.006
105.697 0.9765 0.0028 1.003
105.708 0.9819 0.0060 1.003
105.719 0.9830 0.0040 1.006
105.730 0.9779 0.0040 1.012
105.741 0.9762 0.0028 1.022
105.752 0.9750 0.0060 1.034
105.763 0.9730 0.0028 1.050
105.774 0.9714 0.0060 1.069
105.785 0.9722 0.0028 1.093
105.796 0.9760 0.0028 1.121
105.807 0.9762 0.0060 1.153
105.818 0.9724 0.0028 1.191
105.829 0.9743 0.0028 1.235
106.593 0.9640 0.0028 1.162
106.604 0.9672 0.0040 1.128
106.615 0.9674 0.0028 1.099
106.626 0.9673 0.0040 1.075
106.637 0.9685 0.0028 1.054
106.648 0.9685 0.0028 1.038
106.659 0.9682 0.0028 1.024
106.670 0.9693 0.0028 1.014
106.681 0.9694 0.0060 1.008
106.692 0.9687 0.0040 1.004
106.703 0.9709 0.0060 1.003
106.714 0.9701 0.0040 1.005
106.725 0.9701 0.0040 1.011
106.736 0.9690 0.0028 1.019
106.747 0.9666 0.0060 1.031
106.758 0.9693 0.0028 1.046
106.769 0.9675 0.0060 1.065
106.780 0.9652 0.0060 1.088
106.791 0.9657 0.0028 1.114
106.802 0.9650 0.0060 1.146
106.813 0.9664 0.0060 1.183
107.573 0.9119 0.0060 1.227
107.584 0.9120 0.0028 1.184
107.595 0.9143 0.0040 1.147
107.606 0.9165 0.0028 1.115
107.617 0.9107 0.0040 1.088
107.628 0.9163 0.0028 1.066
107.639 0.9170 0.0028 1.047
107.650 0.9183 0.0040 1.031
107.661 0.9147 0.0040 1.020
107.672 0.9147 0.0040 1.011
107.683 0.9184 0.0040 1.006
107.694 0.9181 0.0040 1.003
107.705 0.9178 0.0028 1.004
107.716 0.9189 0.0028 1.007
107.727 0.9115 0.0040 1.014
107.738 0.9261 0.0040 1.024
107.749 0.9203 0.0028 1.037
107.760 0.9182 0.0028 1.054
109.568 0.9662 0.0028 1.225
109.579 0.9616 0.0060 1.182
109.590 0.9592 0.0040 1.146
109.601 0.9705 0.0040 1.114
109.612 0.9719 0.0060 1.087
109.623 0.9504 0.0060 1.065
109.634 0.9667 0.0040 1.046
109.645 0.9670 0.0060 1.031
109.656 0.9479 0.0040 1.019
109.667 0.9620 0.0060 1.011
109.678 0.9628 0.0060 1.005
109.689 0.9687 0.0040 1.003
109.700 0.9826 0.0060 1.004
109.711 0.9601 0.0060 1.008
109.722 0.9625 0.0028 1.014
109.733 0.9654 0.0060 1.024
109.744 0.9653 0.0028 1.038
109.755 0.9679 0.0040 1.054
109.766 0.9660 0.0060 1.075
109.777 0.9641 0.0060 1.100
110.599 1.0063 0.0060 1.112
110.610 1.0178 0.0060 1.086
110.621 1.0083 0.0040 1.063
110.632 1.0097 0.0060 1.045
110.643 1.0071 0.0028 1.030
110.654 1.0169 0.0060 1.019
110.665 1.0147 0.0060 1.010
110.676 1.0102 0.0028 1.005
110.687 1.0073 0.0028 1.003
110.698 1.0153 0.0040 1.004
110.709 1.0167 0.0028 1.008
110.720 1.0108 0.0028 1.015
110.731 1.0092 0.0060 1.025
110.742 1.0147 0.0040 1.039
110.753 1.0055 0.0028 1.056
110.764 1.0099 0.0028 1.076
110.775 1.0121 0.0028 1.101
110.786 1.0197 0.0060 1.131
110.797 1.0124 0.0040 1.165
110.808 1.0108 0.0060 1.204
110.819 1.0088 0.0040 1.250
111.597 1.0006 0.0060 1.111
111.608 0.9998 0.0060 1.084
111.619 0.9987 0.0060 1.062
111.630 1.0020 0.0040 1.044
111.641 0.9996 0.0040 1.029
111.652 0.9957 0.0040 1.018
111.663 1.0020 0.0040 1.010
111.674 1.0010 0.0028 1.005
111.685 0.9979 0.0028 1.003
111.696 0.9916 0.0060 1.004
111.707 0.9969 0.0040 1.008
111.718 1.0007 0.0028 1.015
111.729 0.9936 0.0028 1.026
111.740 0.9989 0.0028 1.040
111.751 0.9995 0.0040 1.057
111.762 0.9975 0.0028 1.078
111.773 1.0053 0.0060 1.103
111.784 0.9997 0.0028 1.133
111.795 0.9901 0.0040 1.167
111.806 0.9931 0.0040 1.207
111.817 0.9932 0.0060 1.253
111.828 0.9918 0.0028 1.307
111.839 0.9926 0.0040 1.369
111.850 0.9872 0.0040 1.440
111.861 0.9901 0.0028 1.523
111.872 0.9916 0.0040 1.620
112.593 0.9812 0.0028 1.114
112.604 0.9796 0.0060 1.087
112.615 0.9887 0.0040 1.065
112.626 0.9799 0.0040 1.046
112.637 0.9798 0.0060 1.031
112.648 0.9897 0.0060 1.019
112.659 0.9805 0.0028 1.011
112.670 0.9802 0.0028 1.005
112.681 0.9852 0.0060 1.003
112.692 0.9760 0.0040 1.004
112.703 0.9791 0.0060 1.008
112.714 0.9827 0.0028 1.014
112.725 0.9773 0.0028 1.024
112.736 0.9792 0.0040 1.038
112.747 0.9826 0.0040 1.055
112.758 0.9785 0.0060 1.075
112.769 0.9792 0.0028 1.100
112.780 0.9761 0.0040 1.129
112.791 0.9795 0.0040 1.163
