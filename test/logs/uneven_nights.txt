100.594 0.9969
100.605 0.9922
100.616 1.0018
100.627 1.0061
100.638 0.9919
100.649 0.9958
100.660 1.0076
100.671 1.0015
100.682 1.0032
100.693 1.0022
100.704 1.0024
100.715 1.0047
100.726 0.9898
100.737 0.9949
100.748 0.9998
100.759 0.9992
100.770 0.9997
100.781 1.0023
100.792 1.0020
100.803 1.0032
100.814 0.9982
100.825 0.9976
100.836 0.9997
100.847 0.9987
100.858 1.0063
100.869 1.0025
101.578 1.0264
101.589 1.0198
101.600 1.0312
101.611 1.0252
101.622 1.0185
101.633 1.0292
101.644 1.0245
101.655 1.0245
101.666 1.0164
101.677 1.0250
101.688 1.0248
101.699 1.0283
101.710 1.0265
101.721 1.0227
101.732 1.0219
101.743 1.0234
101.754 1.0319
101.765 1.0231
102.578 1.0198
102.589 1.0255
102.600 1.0237
102.611 1.0120
102.622 1.0032
102.633 1.0205
102.644 1.0039
102.655 1.0290
102.666 1.0124
102.677 1.0061
102.688 1.0097
102.699 1.0073
102.710 1.0098
102.721 1.0080
102.732 1.0116
102.743 1.0179
102.754 1.0216
102.765 1.0043
102.776 1.0059
102.787 1.0111
102.798 1.0161
102.809 1.0165
102.820 0.9949
102.831 1.0329
102.842 1.0065
104.596 1.0200
104.607 1.0214
104.618 1.0192
104.629 1.0253
104.640 1.0150
104.651 1.0267
104.662 1.0190
104.673 1.0275
104.684 1.0207
104.695 1.0166
105.600 1.0139
105.611 1.0118
105.622 1.0034
105.633 1.0095
105.644 1.0107
105.655 1.0065
105.666 1.0088
105.677 1.0070
105.688 1.0103
105.699 1.0161
105.710 1.0053
105.721 1.0155
105.732 1.0109
105.743 1.0104
105.754 1.0086
105.765 1.0079
105.776 1.0011
105.787 1.0051
105.798 1.0031
105.809 1.0077
105.820 1.0147
105.831 1.0100
105.842 1.0049
106.576 0.9841
106.587 0.9839
106.598 0.9845
106.609 0.9837
106.620 0.9844
106.631 0.9844
106.642 0.9846
106.653 0.9817
106.664 0.9849
106.675 0.9840
106.686 0.9845
106.697 0.9844
106.708 0.9842
106.719 0.9853
106.730 0.9835
106.741 0.9844
106.752 0.9836
106.763 0.9839
106.774 0.9863
107.568 1.0409
107.579 1.0281
107.590 1.0390
107.601 1.0414
107.612 1.0374
107.623 1.0357
107.634 1.0324
107.645 1.0288
107.656 1.0342
107.667 1.0386
107.678 1.0323
107.689 1.0334
107.700 1.0381
107.711 1.0401
107.722 1.0314
107.733 1.0388
107.744 1.0324
107.755 1.0358
107.766 1.0310
107.777 1.0421
107.788 1.0359
107.799 1.0413
107.810 1.0428
107.821 1.0365
107.832 1.0353
109.571 1.0013
109.582 1.0106
109.593 0.9930
109.604 1.0205
109.615 0.9978
109.626 0.9970
109.637 1.0036
109.648 0.9975
109.659 0.9953
109.670 1.0113
109.681 1.0105
109.692 1.0053
109.703 1.0023
109.714 1.0104
109.725 1.0002
109.736 0.9993
109.747 1.0127
109.758 0.9979
109.769 0.9983
109.780 1.0094
109.791 1.0028
109.802 0.9973
109.813 1.0040
109.824 1.0031
109.835 0.9994
110.566 1.0098
110.577 1.0022
110.588 1.0064
110.599 1.0052
110.610 1.0017
110.621 1.0121
110.632 1.0124
110.643 1.0075
110.654 1.0093
110.665 1.0046
110.676 0.9954
110.687 1.0021
110.698 1.0129
110.709 1.0042
110.720 1.0057
110.731 1.0057
110.742 1.0092
110.753 1.0039
110.764 1.0059
110.775 1.0052
110.786 1.0056
110.797 0.9940
110.808 1.0027
110.819 1.0003
110.830 1.0072
111.568 1.0323
111.579 1.0306
111.590 1.0245
111.601 1.0268
111.612 1.0251
111.623 1.0303
111.634 1.0280
111.645 1.0180
111.656 1.0292
111.667 1.0295
111.678 1.0236
111.689 1.0227
111.700 1.0281
111.711 1.0234
111.722 1.0270
111.733 1.0260
111.744 1.0236
111.755 1.0211
111.766 1.0350
111.777 1.0226
112.596 1.0344
112.607 1.0305
112.618 1.0240
112.629 1.0301
112.640 1.0296
112.651 1.0299
112.662 1.0320
112.673 1.0322
112.684 1.0323
112.695 1.0348
112.706 1.0357
112.717 1.0343
112.728 1.0263
112.739 1.0296
112.750 1.0375
112.761 1.0350
112.772 1.0333
112.783 1.0360
112.794 1.0322
112.805 1.0285
112.816 1.0358
112.827 1.0314
112.838 1.0372
112.849 1.0327
112.860 1.0339
