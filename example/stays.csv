person,program,move_in,move_out,reason
a17,hostel,2024-05-01,2024-06-10,moved
a17,flats,2024-06-01,,
b42,flats,2025-01-10,2025-03-20,hospital
b42,flats,2025-04-15,2025-11-01,
c08,hostel,2024-09-01,2024-11-15,eviction
c08,rooms,2024-11-18,2025-01-05,
d33,rooms,2025-06-01,,
e91,flats,2026-01-15,,
