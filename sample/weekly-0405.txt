backup weekly-0405
taken 2026-04-05T02:00
changes-since full-0401
file 2026-04-03T15:25 41660 5b1171ff LUX-04 civil/births/2026.csv
file 2026-04-02T09:55 2045800 4b3392fd LUX-04 land/deeds/south-0098.pdf
file 2026-04-02T10:05 315200000 629dc17c LUX-04 land/parcels.db
end
