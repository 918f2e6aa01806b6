backup weekly-0308
taken 2026-03-08T02:00
changes-since full-0301
file 2026-03-06T14:10 35102 7c2aa274 LUX-01 civil/births/2026.csv
file 2026-03-05T11:20 1990210 57820601 LUX-01 land/deeds/north-0413.pdf
file 2026-03-05T11:45 313500000 b68558eb LUX-01 land/parcels.db
end
