returns harbor 2027-01-06 tools 3 1999 net / 0 1 / 0 1 / 0 1
returns harbor 2027-01-06 tools 7 999 gross / 0 2 / 0 1 0 3
returns harbor 2027-01-06 bread 4 349 gross coats 2 12000 net watches 2 125000 gross / 2 1 0 3 /
