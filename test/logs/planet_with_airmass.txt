100.561 11.05765 0.0025 1.385
100.561 11.06445 0.0025 1.385
100.561 11.06225 0.0025 1.385
100.561 11.05985 0.0025 1.385
100.586 11.05346 0.0025 1.252
100.586 11.06066 0.0025 1.252
100.586 11.05726 0.0025 1.252
100.586 11.05686 0.0025 1.252
100.611 11.05438 0.0025 1.156
100.611 11.05398 0.0025 1.156
100.611 11.05058 0.0025 1.156
100.611 11.05778 0.0025 1.156
100.636 11.05234 0.0025 1.088
100.636 11.05574 0.0025 1.088
100.636 11.05194 0.0025 1.088
100.636 11.04854 0.0025 1.088
100.661 11.05376 0.0025 1.042
100.661 11.04876 0.0025 1.042
100.661 11.05276 0.0025 1.042
100.661 11.04776 0.0025 1.042
100.686 11.04972 0.0025 1.014
100.686 11.04632 0.0025 1.014
100.686 11.05352 0.0025 1.014
100.686 11.05012 0.0025 1.014
100.711 11.04599 0.0025 1.003
100.711 11.05319 0.0025 1.003
100.711 11.04979 0.0025 1.003
100.711 11.04939 0.0025 1.003
100.736 11.05314 0.0025 1.008
100.736 11.04634 0.0025 1.008
100.736 11.05094 0.0025 1.008
100.736 11.04854 0.0025 1.008
100.761 11.05334 0.0025 1.028
100.761 11.04834 0.0025 1.028
100.761 11.05234 0.0025 1.028
100.761 11.04734 0.0025 1.028
100.786 11.05268 0.0025 1.066
100.786 11.05028 0.0025 1.066
100.786 11.04808 0.0025 1.066
100.786 11.05488 0.0025 1.066
101.598 11.09632 0.0025 1.192
101.598 11.09132 0.0025 1.192
101.598 11.09732 0.0025 1.192
101.598 11.09232 0.0025 1.192
101.623 11.09298 0.0025 1.113
101.623 11.08838 0.0025 1.113
101.623 11.09078 0.0025 1.113
101.623 11.08618 0.0025 1.113
101.648 11.08994 0.0025 1.059
101.648 11.08654 0.0025 1.059
101.648 11.08274 0.0025 1.059
101.648 11.08614 0.0025 1.059
101.673 11.08444 0.0025 1.024
101.673 11.08784 0.0025 1.024
101.673 11.08404 0.0025 1.024
101.673 11.08064 0.0025 1.024
101.698 11.09456 0.0025 1.006
101.698 11.09796 0.0025 1.006
101.698 11.09836 0.0025 1.006
101.698 11.10176 0.0025 1.006
101.723 11.10144 0.0025 1.004
101.723 11.09464 0.0025 1.004
101.723 11.09684 0.0025 1.004
101.723 11.09924 0.0025 1.004
101.748 11.10008 0.0025 1.018
101.748 11.10228 0.0025 1.018
101.748 11.09768 0.0025 1.018
101.748 11.09548 0.0025 1.018
101.773 11.08554 0.0025 1.049
101.773 11.08594 0.0025 1.049
101.773 11.08934 0.0025 1.049
101.773 11.08214 0.0025 1.049
101.798 11.08988 0.0025 1.098
101.798 11.09208 0.0025 1.098
101.798 11.08748 0.0025 1.098
101.798 11.08528 0.0025 1.098
101.823 11.09600 0.0025 1.170
101.823 11.09500 0.0025 1.170
101.823 11.09100 0.0025 1.170
101.823 11.09000 0.0025 1.170
102.573 11.06922 0.0025 1.288
102.573 11.06162 0.0025 1.288
102.573 11.06842 0.0025 1.288
102.573 11.07602 0.0025 1.288
102.598 11.06418 0.0025 1.182
102.598 11.06498 0.0025 1.182
102.598 11.05738 0.0025 1.182
102.598 11.07178 0.0025 1.182
102.623 11.05754 0.0025 1.106
102.623 11.06554 0.0025 1.106
102.623 11.05554 0.0025 1.106
102.623 11.06754 0.0025 1.106
102.648 11.05226 0.0025 1.054
102.648 11.06666 0.0025 1.054
102.648 11.05906 0.0025 1.054
102.648 11.05986 0.0025 1.054
102.673 11.05574 0.0025 1.021
102.673 11.06054 0.0025 1.021
102.673 11.06494 0.0025 1.021
102.673 11.05134 0.0025 1.021
102.698 11.05790 0.0025 1.005
102.698 11.05710 0.0025 1.005
102.698 11.06470 0.0025 1.005
102.698 11.05030 0.0025 1.005
102.723 11.05070 0.0025 1.005
102.723 11.06430 0.0025 1.005
102.723 11.05990 0.0025 1.005
102.723 11.05510 0.0025 1.005
102.748 11.05570 0.0025 1.020
102.748 11.05130 0.0025 1.020
102.748 11.06490 0.0025 1.020
102.748 11.06050 0.0025 1.020
102.773 11.06342 0.0025 1.053
102.773 11.05542 0.0025 1.053
102.773 11.05342 0.0025 1.053
102.773 11.06542 0.0025 1.053
102.798 11.05470 0.0025 1.105
102.798 11.06390 0.0025 1.105
102.798 11.06830 0.0025 1.105
102.798 11.05910 0.0025 1.105
104.576 10.97878 0.003 1.249
104.576 10.98258 0.003 1.249
104.576 10.97538 0.003 1.249
104.576 10.97918 0.003 1.249
104.601 10.97828 0.003 1.154
104.601 10.97588 0.003 1.154
104.601 10.98048 0.003 1.154
104.601 10.97368 0.003 1.154
104.626 10.97872 0.003 1.086
104.626 10.97772 0.003 1.086
104.626 10.97272 0.003 1.086
104.626 10.97372 0.003 1.086
104.651 10.97122 0.003 1.041
104.651 10.97502 0.003 1.041
104.651 10.97462 0.003 1.041
104.651 10.97842 0.003 1.041
104.676 10.97628 0.003 1.014
104.676 10.97128 0.003 1.014
104.676 10.97728 0.003 1.014
104.676 10.97228 0.003 1.014
104.701 10.97106 0.003 1.003
104.701 10.97706 0.003 1.003
104.701 10.97206 0.003 1.003
104.701 10.97606 0.003 1.003
104.726 10.97396 0.003 1.008
104.726 10.97436 0.003 1.008
104.726 10.97776 0.003 1.008
104.726 10.97056 0.003 1.008
104.751 10.97338 0.003 1.029
104.751 10.97118 0.003 1.029
104.751 10.97578 0.003 1.029
104.751 10.97798 0.003 1.029
104.776 10.97176 0.003 1.068
104.776 10.97896 0.003 1.068
104.776 10.97516 0.003 1.068
104.776 10.97556 0.003 1.068
104.801 10.97314 0.003 1.127
104.801 10.97534 0.003 1.127
104.801 10.97994 0.003 1.127
104.801 10.97774 0.003 1.127
105.564 11.08330 0.0035 1.250
105.564 11.08110 0.0035 1.250
105.564 11.08570 0.0035 1.250
105.564 11.08790 0.0035 1.250
105.589 11.08430 0.0035 1.250
105.589 11.08090 0.0035 1.250
105.589 11.08810 0.0035 1.250
105.589 11.08470 0.0035 1.250
105.614 11.08110 0.0035 1.250
105.614 11.08330 0.0035 1.250
105.614 11.08570 0.0035 1.250
105.614 11.08790 0.0035 1.250
105.639 11.10250 0.0035 1.250
105.639 11.10150 0.0035 1.250
105.639 11.09750 0.0035 1.250
105.639 11.09650 0.0035 1.250
105.664 11.09830 0.0035 1.250
105.664 11.10070 0.0035 1.250
105.664 11.10290 0.0035 1.250
105.664 11.09610 0.0035 1.250
105.689 11.10150 0.0035 1.250
105.689 11.09750 0.0035 1.250
105.689 11.10250 0.0035 1.250
105.689 11.09650 0.0035 1.250
105.714 11.08090 0.0035 1.250
105.714 11.08810 0.0035 1.250
105.714 11.08470 0.0035 1.250
105.714 11.08430 0.0035 1.250
105.739 11.08090 0.0035 1.250
105.739 11.08430 0.0035 1.250
105.739 11.08470 0.0035 1.250
105.739 11.08810 0.0035 1.250
105.764 11.08090 0.0035 1.250
105.764 11.08470 0.0035 1.250
105.764 11.08430 0.0035 1.250
105.764 11.08810 0.0035 1.250
105.789 11.08110 0.0035 1.250
105.789 11.08570 0.0035 1.250
105.789 11.08330 0.0035 1.250
105.789 11.08790 0.0035 1.250
106.577 11.00432 0.0035 1.221
106.577 10.99932 0.0035 1.221
106.577 11.00532 0.0035 1.221
106.577 11.00032 0.0035 1.221
106.602 10.99858 0.0035 1.134
106.602 11.00258 0.0035 1.134
106.602 11.00358 0.0035 1.134
106.602 10.99758 0.0035 1.134
106.627 10.99576 0.0035 1.073
106.627 10.99956 0.0035 1.073
106.627 10.99916 0.0035 1.073
106.627 11.00296 0.0035 1.073
106.652 10.99974 0.0035 1.032
106.652 10.99514 0.0035 1.032
106.652 11.00194 0.0035 1.032
106.652 10.99734 0.0035 1.032
106.677 11.00110 0.0035 1.010
106.677 10.99510 0.0035 1.010
106.677 11.00010 0.0035 1.010
106.677 10.99610 0.0035 1.010
106.702 10.99996 0.0035 1.003
106.702 10.99496 0.0035 1.003
106.702 10.99596 0.0035 1.003
106.702 11.00096 0.0035 1.003
106.727 10.99454 0.0035 1.012
106.727 10.99834 0.0035 1.012
106.727 10.99794 0.0035 1.012
106.727 11.00174 0.0035 1.012
106.752 10.99986 0.0035 1.038
106.752 11.00206 0.0035 1.038
106.752 10.99746 0.0035 1.038
106.752 10.99526 0.0035 1.038
106.777 11.00072 0.0035 1.081
106.777 11.00292 0.0035 1.081
106.777 10.99612 0.0035 1.081
106.777 10.99832 0.0035 1.081
106.802 11.00382 0.0035 1.146
106.802 10.99882 0.0035 1.146
106.802 11.00282 0.0035 1.146
106.802 10.99782 0.0035 1.146
107.573 11.05401 0.0035 1.227
107.573 11.05741 0.0035 1.227
107.573 11.05361 0.0035 1.227
107.573 11.05021 0.0035 1.227
107.598 11.05094 0.0035 1.138
107.598 11.04754 0.0035 1.138
107.598 11.05134 0.0035 1.138
107.598 11.05474 0.0035 1.138
107.623 11.06225 0.0035 1.075
107.623 11.06725 0.0035 1.075
107.623 11.06125 0.0035 1.075
107.623 11.06625 0.0035 1.075
107.648 11.06102 0.0035 1.034
107.648 11.06002 0.0035 1.034
107.648 11.06602 0.0035 1.034
107.648 11.06502 0.0035 1.034
107.673 11.06570 0.0035 1.010
107.673 11.05890 0.0035 1.010
107.673 11.06110 0.0035 1.010
107.673 11.06350 0.0035 1.010
107.698 11.04369 0.0035 1.003
107.698 11.05049 0.0035 1.003
107.698 11.04829 0.0035 1.003
107.698 11.04589 0.0035 1.003
107.723 11.05093 0.0035 1.011
107.723 11.04713 0.0035 1.011
107.723 11.04373 0.0035 1.011
107.723 11.04753 0.0035 1.011
107.748 11.04508 0.0035 1.036
107.748 11.05008 0.0035 1.036
107.748 11.05108 0.0035 1.036
107.748 11.04608 0.0035 1.036
107.773 11.04594 0.0035 1.078
107.773 11.05274 0.0035 1.078
107.773 11.05054 0.0035 1.078
107.773 11.04814 0.0035 1.078
107.798 11.05466 0.0035 1.142
107.798 11.04786 0.0035 1.142
107.798 11.05006 0.0035 1.142
107.798 11.05246 0.0035 1.142
109.591 11.06412 0.0025 1.143
109.591 11.06372 0.0025 1.143
109.591 11.06752 0.0025 1.143
109.591 11.06032 0.0025 1.143
109.616 11.06156 0.0025 1.079
109.616 11.06116 0.0025 1.079
109.616 11.05776 0.0025 1.079
109.616 11.06496 0.0025 1.079
109.641 11.05944 0.0025 1.036
109.641 11.06324 0.0025 1.036
109.641 11.05984 0.0025 1.036
109.641 11.05604 0.0025 1.036
109.666 11.04484 0.0025 1.011
109.666 11.04704 0.0025 1.011
109.666 11.04244 0.0025 1.011
109.666 11.04024 0.0025 1.011
109.691 11.04632 0.0025 1.003
109.691 11.04532 0.0025 1.003
109.691 11.04132 0.0025 1.003
109.691 11.04032 0.0025 1.003
109.716 11.04480 0.0025 1.010
109.716 11.04020 0.0025 1.010
109.716 11.04700 0.0025 1.010
109.716 11.04240 0.0025 1.010
109.741 11.04576 0.0025 1.034
109.741 11.04336 0.0025 1.034
109.741 11.04116 0.0025 1.034
109.741 11.04796 0.0025 1.034
109.766 11.04740 0.0025 1.075
109.766 11.04960 0.0025 1.075
109.766 11.04280 0.0025 1.075
109.766 11.04500 0.0025 1.075
109.791 11.04528 0.0025 1.137
109.791 11.05208 0.0025 1.137
109.791 11.04988 0.0025 1.137
109.791 11.04748 0.0025 1.137
109.816 11.04884 0.0025 1.226
109.816 11.05104 0.0025 1.226
109.816 11.05564 0.0025 1.226
109.816 11.05344 0.0025 1.226
110.591 11.05370 0.0025 1.135
110.591 11.04370 0.0025 1.135
110.591 11.05570 0.0025 1.135
110.591 11.04570 0.0025 1.135
110.616 11.05086 0.0025 1.073
110.616 11.04166 0.0025 1.073
110.616 11.04606 0.0025 1.073
110.616 11.05526 0.0025 1.073
110.641 11.04046 0.0025 1.033
110.641 11.04806 0.0025 1.033
110.641 11.04726 0.0025 1.033
110.641 11.05486 0.0025 1.033
110.666 11.04680 0.0025 1.010
110.666 11.04000 0.0025 1.010
110.666 11.05440 0.0025 1.010
110.666 11.04760 0.0025 1.010
110.691 11.04746 0.0025 1.003
110.691 11.03986 0.0025 1.003
110.691 11.04666 0.0025 1.003
110.691 11.05426 0.0025 1.003
110.716 11.04764 0.0025 1.012
110.716 11.04004 0.0025 1.012
110.716 11.05444 0.0025 1.012
110.716 11.04684 0.0025 1.012
110.741 11.05174 0.0025 1.037
110.741 11.04174 0.0025 1.037
110.741 11.05374 0.0025 1.037
110.741 11.04374 0.0025 1.037
110.766 11.04822 0.0025 1.081
110.766 11.04142 0.0025 1.081
110.766 11.04902 0.0025 1.081
110.766 11.05582 0.0025 1.081
110.791 11.04950 0.0025 1.145
110.791 11.04270 0.0025 1.145
110.791 11.05710 0.0025 1.145
110.791 11.05030 0.0025 1.145
110.816 11.05134 0.0025 1.237
110.816 11.05214 0.0025 1.237
110.816 11.04454 0.0025 1.237
110.816 11.05894 0.0025 1.237
111.561 11.05400 0.003 1.232
111.561 11.05640 0.003 1.232
111.561 11.05860 0.003 1.232
111.561 11.05180 0.003 1.232
111.586 11.05365 0.003 1.141
111.586 11.05265 0.003 1.141
111.586 11.04865 0.003 1.141
111.586 11.04765 0.003 1.141
111.611 11.04770 0.003 1.078
111.611 11.04730 0.003 1.078
111.611 11.04390 0.003 1.078
111.611 11.05110 0.003 1.078
111.636 11.02740 0.003 1.036
111.636 11.03340 0.003 1.036
111.636 11.03240 0.003 1.036
111.636 11.02840 0.003 1.036
111.661 11.03275 0.003 1.011
111.661 11.02895 0.003 1.011
111.661 11.02935 0.003 1.011
111.661 11.02555 0.003 1.011
111.686 11.02855 0.003 1.003
111.686 11.02515 0.003 1.003
111.686 11.02895 0.003 1.003
111.686 11.03235 0.003 1.003
111.711 11.02795 0.003 1.011
111.711 11.03035 0.003 1.011
111.711 11.02575 0.003 1.011
111.711 11.03255 0.003 1.011
111.736 11.02690 0.003 1.034
111.736 11.03150 0.003 1.034
111.736 11.02910 0.003 1.034
111.736 11.03370 0.003 1.034
111.761 11.03440 0.003 1.076
111.761 11.03040 0.003 1.076
111.761 11.03540 0.003 1.076
111.761 11.02940 0.003 1.076
111.786 11.03350 0.003 1.138
111.786 11.03250 0.003 1.138
111.786 11.03850 0.003 1.138
111.786 11.03750 0.003 1.138
112.563 11.06614 0.0035 1.212
112.563 11.06014 0.0035 1.212
112.563 11.06514 0.0035 1.212
112.563 11.06114 0.0035 1.212
112.588 11.05846 0.0035 1.128
112.588 11.06446 0.0035 1.128
112.588 11.05946 0.0035 1.128
112.588 11.06346 0.0035 1.128
112.613 11.05666 0.0035 1.068
112.613 11.06006 0.0035 1.068
112.613 11.06046 0.0035 1.068
112.613 11.06386 0.0035 1.068
112.638 11.06290 0.0035 1.030
112.638 11.05830 0.0035 1.030
112.638 11.06070 0.0035 1.030
112.638 11.05610 0.0035 1.030
112.663 11.06206 0.0035 1.008
112.663 11.06106 0.0035 1.008
112.663 11.05606 0.0035 1.008
112.663 11.05706 0.0035 1.008
112.688 11.06096 0.0035 1.003
112.688 11.05696 0.0035 1.003
112.688 11.06196 0.0035 1.003
112.688 11.05596 0.0035 1.003
112.713 11.06118 0.0035 1.014
112.713 11.05618 0.0035 1.014
112.713 11.06218 0.0035 1.014
112.713 11.05718 0.0035 1.014
112.738 11.06092 0.0035 1.041
112.738 11.05852 0.0035 1.041
112.738 11.06312 0.0035 1.041
112.738 11.05632 0.0035 1.041
112.763 11.06402 0.0035 1.086
112.763 11.05722 0.0035 1.086
112.763 11.05942 0.0035 1.086
112.763 11.06182 0.0035 1.086
112.788 11.06076 0.0035 1.153
112.788 11.06316 0.0035 1.153
112.788 11.06536 0.0035 1.153
112.788 11.05856 0.0035 1.153
