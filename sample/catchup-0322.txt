backup catchup-0322
taken 2026-03-22T02:00
changes-since full-0301
file 2026-03-06T14:10 35102 7c2aa274 SUVA-01 civil/births/2026.csv
file 2026-03-19T09:00 14015 26414996 SUVA-01 civil/deaths/2026.csv
file 2026-03-18T10:30 774100 378c6c40 SUVA-01 courts/judgments/2026-005.pdf
file 2026-03-12T16:05 7410000000 83444617 SUVA-01,SUVA-02 land/cadastral map.tif
file 2026-03-05T11:20 1990210 57820601 SUVA-02 land/deeds/north-0413.pdf
file 2026-03-05T11:45 313500000 b68558eb SUVA-02 land/parcels.db
file 2026-03-13T18:00 97100000 9e2954e8 SUVA-02 treasury/ledger-2026.db
deleted land/draft survey.tif
end
