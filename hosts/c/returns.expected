Sale in harbor on 2027-01-06
                 net     realm     shire      port     gross
  tools        59.97      3.60      4.77      0.26     68.60
  total        59.97      3.60      4.77      0.26     68.60
Return 1 of the sale in harbor on 2027-01-06
                 net     realm     shire      port     gross
  tools       -19.99     -1.20     -1.59     -0.09    -22.87
  total       -19.99     -1.20     -1.59     -0.09    -22.87
Return 2 of the sale in harbor on 2027-01-06
                 net     realm     shire      port     gross
  tools       -19.99     -1.20     -1.59     -0.08    -22.86
  total       -19.99     -1.20     -1.59     -0.08    -22.86
Return 3 of the sale in harbor on 2027-01-06
                 net     realm     shire      port     gross
  tools       -19.99     -1.20     -1.59     -0.09    -22.87
  total       -19.99     -1.20     -1.59     -0.09    -22.87
What still stands of the sale in harbor on 2027-01-06
                 net     realm     shire      port     gross
  tools         0.00      0.00      0.00      0.00      0.00
  total         0.00      0.00      0.00      0.00      0.00
Sale in harbor on 2027-01-06
                 net     realm     shire      port     gross
  tools        61.13      3.67      4.86      0.27     69.93
  total        61.13      3.67      4.86      0.27     69.93
Return 1 of the sale in harbor on 2027-01-06
                 net     realm     shire      port     gross
  tools       -17.46     -1.05     -1.39     -0.08    -19.98
  total       -17.46     -1.05     -1.39     -0.08    -19.98
Return 2 of the sale in harbor on 2027-01-06
                 net     realm     shire      port     gross
  tools       -34.93     -2.10     -2.78     -0.15    -39.96
  total       -34.93     -2.10     -2.78     -0.15    -39.96
What still stands of the sale in harbor on 2027-01-06
                 net     realm     shire      port     gross
  tools         8.74      0.52      0.69      0.04      9.99
  total         8.74      0.52      0.69      0.04      9.99
Sale in harbor on 2027-01-06
                 net     realm     shire      port     gross
  bread        13.90      0.00      0.00      0.06     13.96
  coats       240.00     14.40     19.08      1.03    274.51
  watches    2170.81    147.33    172.58      9.28   2500.00
  total      2424.71    161.73    191.66     10.37   2788.47
Return 1 of the sale in harbor on 2027-01-06
                 net     realm     shire      port     gross
  bread       -10.43      0.00      0.00     -0.04    -10.47
  coats         0.00      0.00      0.00      0.00      0.00
  watches   -1085.41    -73.66    -86.29     -4.64  -1250.00
  total     -1095.84    -73.66    -86.29     -4.68  -1260.47
Return 2 of the sale in harbor on 2027-01-06
                 net     realm     shire      port     gross
  bread         0.00      0.00      0.00      0.00      0.00
  coats         0.00      0.00      0.00      0.00      0.00
  watches       0.00      0.00      0.00      0.00      0.00
  total         0.00      0.00      0.00      0.00      0.00
What still stands of the sale in harbor on 2027-01-06
                 net     realm     shire      port     gross
  bread         3.47      0.00      0.00      0.02      3.49
  coats       240.00     14.40     19.08      1.03    274.51
  watches    1085.40     73.67     86.29      4.64   1250.00
  total      1328.87     88.07    105.37      5.69   1528.00
