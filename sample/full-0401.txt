backup full-0401
taken 2026-04-01T02:00
complete
file 2026-01-05T10:12 184220 b0a550f9 TALLINN-03 civil/births/2025.csv
file 2026-03-06T14:10 35102 7c2aa274 TALLINN-03 civil/births/2026.csv
file 2026-03-19T09:00 14015 26414996 TALLINN-03 civil/deaths/2026.csv
file 2026-02-14T16:20 8411 b1658377 TALLINN-03 civil/marriages/2026.csv
file 2026-02-10T11:00 912004 63d96f09 TALLINN-03 courts/judgments/2026-004.pdf
file 2026-03-18T10:30 774100 378c6c40 TALLINN-03 courts/judgments/2026-005.pdf
file 2026-03-30T13:30 48900000 44874ee1 TALLINN-03 electoral/roll.db
file 2026-03-12T16:05 7410000000 83444617 TALLINN-03,TALLINN-04 land/cadastral map.tif
file 2025-11-03T14:02 2210450 8d8053b9 TALLINN-04 land/deeds/north-0412.pdf
file 2026-03-05T11:20 1990210 57820601 TALLINN-04 land/deeds/north-0413.pdf
file 2025-06-19T08:47 1874300 2d42f096 TALLINN-04 land/deeds/south-0097.pdf
file 2026-03-27T10:10 315000000 7d600980 TALLINN-04 land/parcels.db
file 2026-03-13T18:00 97100000 9e2954e8 TALLINN-04 treasury/ledger-2026.db
end
