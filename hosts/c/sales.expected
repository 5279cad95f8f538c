Sale in harbor on 2027-01-06
                 net     realm     shire      port     gross
  tools        59.97      3.60      4.77      0.26     68.60
  bread         6.95      0.00      0.00      0.03      6.98
  coats       131.13      7.87     10.43      0.57    150.00
  watches    2500.00    300.00    198.75     10.69   3009.44
  total      2698.05    311.47    213.95     11.55   3235.02
Credit for a sale in harbor on 2027-01-06
                 net     realm     shire      port     gross
  tools       -59.97     -3.60     -4.77     -0.26    -68.60
  bread        -6.95      0.00      0.00     -0.03     -6.98
  coats      -131.13     -7.87    -10.43     -0.57   -150.00
  watches   -2500.00   -300.00   -198.75    -10.69  -3009.44
  total     -2698.05   -311.47   -213.95    -11.55  -3235.02
Sale in uplands on 2026-12-31
                 net     realm     gross
  tools         0.10      0.01      0.11
  tools         0.10      0.01      0.11
  tools         0.10      0.00      0.10
  total         0.30      0.02      0.32
Sale in uplands on 2027-01-01
                 net     realm     gross
  tools        10.00      0.60     10.60
  coats        -5.00     -0.30     -5.30
  total         5.00      0.30      5.30
