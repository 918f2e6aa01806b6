backup weekly-0315
taken 2026-03-15T02:00
changes-since weekly-0308
file 2026-03-12T16:05 7410000000 83444617 LUX-02,LUX-03 land/cadastral map.tif
file 2026-03-13T18:00 97100000 9e2954e8 LUX-03 treasury/ledger-2026.db
deleted land/draft survey.tif
end
