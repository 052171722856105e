100.562 4965.580
100.562 4982.990
100.562 4998.619
100.562 4981.154
100.587 4987.581
100.587 4966.495
100.587 4997.698
100.587 4976.569
100.612 4991.258
100.612 4968.325
100.612 4972.903
100.612 4995.857
100.637 4998.619
100.637 4982.990
100.637 4965.580
100.637 4981.154
100.662 4998.619
100.662 4965.580
100.662 4981.154
100.662 4982.990
100.687 4987.581
100.687 4966.495
100.687 4976.569
100.687 4997.698
100.712 4991.258
100.712 4972.903
100.712 4995.857
100.712 4968.325
100.737 4965.580
100.737 4981.154
100.737 4998.619
100.737 4982.990
100.762 4991.258
100.762 4995.857
100.762 4968.325
100.762 4972.903
100.787 4972.903
100.787 4968.325
100.787 4995.857
100.787 4991.258
101.591 5042.548
101.591 5052.776
101.591 5031.413
101.591 5021.229
101.616 5023.079
101.616 5050.914
101.616 5027.708
101.616 5046.264
101.641 5027.708
101.641 5023.079
101.641 5046.264
101.641 5050.914
101.666 5021.229
101.666 5042.548
101.666 5052.776
101.666 5031.413
101.691 5053.706
101.691 5037.905
101.691 5036.050
101.691 5020.304
101.716 5042.548
101.716 5052.776
101.716 5021.229
101.716 5031.413
101.741 5027.708
101.741 5050.914
101.741 5046.264
101.741 5023.079
101.766 4935.942
101.766 4954.160
101.766 4931.397
101.766 4958.725
101.791 4961.466
101.791 4928.673
101.791 4945.953
101.791 4944.131
101.816 4931.397
101.816 4954.160
101.816 4958.725
101.816 4935.942
102.586 4845.404
102.586 4840.943
102.586 4823.142
102.586 4818.701
102.611 4847.190
102.611 4826.697
102.611 4816.926
102.611 4837.378
102.636 4816.926
102.636 4837.378
102.636 4847.190
102.636 4826.697
102.661 4831.144
102.661 4816.039
102.661 4848.083
102.661 4832.924
102.686 4816.926
102.686 4837.378
102.686 4847.190
102.686 4826.697
102.711 4847.190
102.711 4837.378
102.711 4826.697
102.711 4816.926
102.736 4823.142
102.736 4840.943
102.736 4845.404
102.736 4818.701
102.761 4837.378
102.761 4816.926
102.761 4826.697
102.761 4847.190
102.786 4848.083
102.786 4816.039
102.786 4831.144
102.786 4832.924
102.811 4818.701
102.811 4845.404
102.811 4823.142
102.811 4840.943
104.593 5006.451
104.593 4990.798
104.593 5024.004
104.593 5008.296
104.618 5016.606
104.618 5021.229
104.618 4998.158
104.618 4993.557
104.643 5001.842
104.643 4991.718
104.643 5012.911
104.643 5023.079
104.668 5023.079
104.668 4991.718
104.668 5012.911
104.668 5001.842
104.693 5024.004
104.693 4990.798
104.693 5006.451
104.693 5008.296
104.718 4900.608
104.718 4931.397
104.718 4910.548
104.718 4921.415
104.743 4925.043
104.743 4902.414
104.743 4929.581
104.743 4906.932
104.768 4929.581
104.768 4906.932
104.768 4902.414
104.768 4925.043
104.793 5012.911
104.793 4991.718
104.793 5023.079
104.793 5001.842
104.818 4993.557
104.818 5016.606
104.818 4998.158
104.818 5021.229
105.598 5078.904
105.598 5068.623
105.598 5090.143
105.598 5100.468
105.623 5067.690
105.623 5101.407
105.623 5083.584
105.623 5085.457
105.648 5098.589
105.648 5075.163
105.648 5093.895
105.648 5070.491
105.673 5070.491
105.673 5093.895
105.673 5098.589
105.673 5075.163
105.698 5101.407
105.698 5085.457
105.698 5067.690
105.698 5083.584
105.723 5098.589
105.723 5093.895
105.723 5070.491
105.723 5075.163
105.748 5098.589
105.748 5093.895
105.748 5075.163
105.748 5070.491
105.773 5085.457
105.773 5083.584
105.773 5101.407
105.773 5067.690
105.798 5070.491
105.798 5098.589
105.798 5075.163
105.798 5093.895
105.823 5070.491
105.823 5098.589
105.823 5075.163
105.823 5093.895
106.574 5047.194
106.574 5057.431
106.574 5068.623
106.574 5078.904
106.599 5053.706
106.599 5077.033
106.599 5072.359
106.599 5049.054
106.624 5068.623
106.624 5047.194
106.624 5078.904
106.624 5057.431
106.649 5046.264
106.649 5063.957
106.649 5062.092
106.649 5079.840
106.674 5063.957
106.674 5062.092
106.674 5046.264
106.674 5079.840
106.699 5068.623
106.699 5057.431
106.699 5078.904
106.699 5047.194
106.724 5049.054
106.724 5077.033
106.724 5072.359
106.724 5053.706
106.749 5057.431
106.749 5047.194
106.749 5078.904
106.749 5068.623
106.774 5062.092
106.774 5046.264
106.774 5063.957
106.774 5079.840
106.799 5072.359
106.799 5077.033
106.799 5049.054
106.799 5053.706
107.567 4962.380
107.567 4964.208
107.567 4946.864
107.567 4979.778
107.592 4979.778
107.592 4946.864
107.592 4962.380
107.592 4964.208
107.617 4972.445
107.617 4977.027
107.617 4949.599
107.617 4954.160
107.642 4978.861
107.642 4947.776
107.642 4957.811
107.642 4968.783
107.667 4947.776
107.667 4957.811
107.667 4978.861
107.667 4968.783
107.692 4863.736
107.692 4886.186
107.692 4881.688
107.692 4859.259
107.717 4888.887
107.717 4873.601
107.717 4856.574
107.717 4871.806
107.742 4878.092
107.742 4867.321
107.742 4857.469
107.742 4887.987
107.767 4977.027
107.767 4954.160
107.767 4949.599
107.767 4972.445
107.792 4978.861
107.792 4957.811
107.792 4947.776
107.792 4968.783
109.591 4967.868
109.591 4977.944
109.591 4946.864
109.591 4956.898
109.616 4967.868
109.616 4946.864
109.616 4956.898
109.616 4977.944
109.641 4945.953
109.641 4961.466
109.641 4978.861
109.641 4963.294
109.666 4963.294
109.666 4961.466
109.666 4945.953
109.666 4978.861
109.691 4945.953
109.691 4961.466
109.691 4963.294
109.691 4978.861
109.716 4953.247
109.716 4976.110
109.716 4971.529
109.716 4948.687
109.741 4953.247
109.741 4976.110
109.741 4948.687
109.741 4971.529
109.766 4948.687
109.766 4953.247
109.766 4976.110
109.766 4971.529
109.791 4977.944
109.791 4946.864
109.791 4967.868
109.791 4956.898
109.816 4967.868
109.816 4977.944
109.816 4946.864
109.816 4956.898
110.577 4995.857
110.577 4991.258
110.577 4972.903
110.577 4968.325
110.602 4982.990
110.602 4965.580
110.602 4981.154
110.602 4998.619
110.627 4987.581
110.627 4966.495
110.627 4976.569
110.627 4997.698
110.652 4890.238
110.652 4892.040
110.652 4874.948
110.652 4907.384
110.677 4875.846
110.677 4896.548
110.677 4885.736
110.677 4906.480
110.702 4906.480
110.702 4896.548
110.702 4875.846
110.702 4885.736
110.727 4981.154
110.727 4982.990
110.727 4998.619
110.727 4965.580
110.752 4997.698
110.752 4966.495
110.752 4987.581
110.752 4976.569
110.777 4991.258
110.777 4972.903
110.777 4995.857
110.777 4968.325
110.802 4998.619
110.802 4965.580
110.802 4981.154
110.802 4982.990
111.571 4919.149
111.571 4909.192
111.571 4940.035
111.571 4930.035
111.596 4919.149
111.596 4940.035
111.596 4909.192
111.596 4930.035
111.621 4938.215
111.621 4933.669
111.621 4915.526
111.621 4911.001
111.646 4908.288
111.646 4923.682
111.646 4940.945
111.646 4925.496
111.671 4930.035
111.671 4940.035
111.671 4909.192
111.671 4919.149
111.696 4930.035
111.696 4940.035
111.696 4909.192
111.696 4919.149
111.721 4940.945
111.721 4925.496
111.721 4923.682
111.721 4908.288
111.746 4923.682
111.746 4925.496
111.746 4940.945
111.746 4908.288
111.771 4940.035
111.771 4909.192
111.771 4919.149
111.771 4930.035
111.796 4908.288
111.796 4923.682
111.796 4940.945
111.796 4925.496
112.567 4888.887
112.567 4878.092
112.567 4868.218
112.567 4898.803
112.592 4898.803
112.592 4888.887
112.592 4878.092
112.592 4868.218
112.617 4884.386
112.617 4867.321
112.617 4899.706
112.617 4882.587
112.642 4870.012
112.642 4892.491
112.642 4874.499
112.642 4896.999
112.667 4882.587
112.667 4884.386
112.667 4867.321
112.667 4899.706
112.692 4874.499
112.692 4892.491
112.692 4870.012
112.692 4896.999
112.717 4870.012
112.717 4896.999
112.717 4874.499
112.717 4892.491
112.742 4882.587
112.742 4867.321
112.742 4899.706
112.742 4884.386
112.767 4899.706
112.767 4867.321
112.767 4882.587
112.767 4884.386
112.792 4896.999
112.792 4874.499
112.792 4892.491
112.792 4870.012
