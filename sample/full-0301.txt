backup full-0301
taken 2026-03-01T02:00
complete
file 2026-01-05T10:12 184220 b0a550f9 TALLINN-01 civil/births/2025.csv
file 2026-02-27T15:40 31877 8c803763 TALLINN-01 civil/births/2026.csv
file 2026-02-24T09:05 12930 25c950d5 TALLINN-01 civil/deaths/2026.csv
file 2026-02-14T16:20 8411 b1658377 TALLINN-01 civil/marriages/2026.csv
file 2026-02-10T11:00 912004 63d96f09 TALLINN-01 courts/judgments/2026-004.pdf
file 2026-02-20T13:30 48200000 5d35ebb7 TALLINN-01 electoral/roll.db
file 2026-01-14T09:30 7340000000 ed71d04d TALLINN-01,TALLINN-02 land/cadastral map.tif
file 2025-11-03T14:02 2210450 8d8053b9 TALLINN-02 land/deeds/north-0412.pdf
file 2025-06-19T08:47 1874300 2d42f096 TALLINN-02 land/deeds/south-0097.pdf
file 2026-02-25T17:15 640000000 037e5907 TALLINN-02 land/draft survey.tif
file 2026-02-26T12:00 312000000 d65a2628 TALLINN-02 land/parcels.db
file 2026-02-28T18:00 95400000 9336cd3c TALLINN-02 treasury/ledger-2026.db
end
