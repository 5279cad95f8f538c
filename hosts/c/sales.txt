sale harbor 2027-01-06 tools 3 1999 net bread 2 349 gross coats 1 15000 gross watches 1 250000 net
credit harbor 2027-01-06 tools 3 1999 net bread 2 349 gross coats 1 15000 gross watches 1 250000 net
sale uplands 2026-12-31 tools 1 10 net tools 1 10 net tools 1 10 net
sale uplands 2027-01-01 tools 1 1060 gross coats -1 500 net
