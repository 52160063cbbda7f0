person,program,date
a17,flats,2024-12-01
a17,flats,2026-04-01
c08,rooms,2025-02-01
d33,rooms,2025-08-01
e91,flats,2026-03-15
