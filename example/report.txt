As of 2026-04-01

Year     People housed  Nights housed  Nights bridged  Nights unconfirmed
2024/25              3            527              12                   0
2025/26              4            685              14                 260

Year     Months  Reached  Fell short  Lost contact  Too recent
2024/25       6        1           1             0           0
2024/25      12        0           1             0           0
2025/26       6        1           0             1           1
2025/26      12        1           1             1           1

Check-ins that fell in no stay, and weren't used as evidence: 1
