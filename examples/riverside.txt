FEES
Year  Invoice     Titles   Minimum  Top-up      Total  Allowance    Used
2025  paid     10,000.00  9,000.00    0.00  10,000.00   1,000.00    0.00
2026  paid      6,968.00  6,504.00    0.00   6,968.00   1,040.00  936.00
2027  paid      5,744.80  5,402.24    0.00   5,744.80   1,081.60    0.00
2028  future    5,945.87  5,558.82    0.00   5,945.87     500.00    0.00
Future fees: 5,945.87

CREDITS
From     Reason                       Amount
2025-10  algae moved to Harbor Press  600.00
2026-07  eels became free             520.00
Total credits: 1,120.00

WISHES
Year  Wish                 Answer
2026  cancel algae         refused, using no allowance: algae is with another publisher
2026  cancel birds         granted, using 936.00 of the allowance
2027  swap fens for gulls  refused: short of the minimum spend by 2,145.12 in 2027 and 2,187.70 in 2028

READING RIGHTS AS OF 2027-01
Id      Journal                           Status                 Readable         Permanent        Permanent at end
algae   Algae Letters                     moved to Harbor Press  2010-2014, 2025  2010-2014, 2025  2010-2014, 2025
birds   Bird Study Notes                  on offer               2018-2025        2018-2025        2018-2025
coral   Coral Reports                     merged into waters     2025-2026        2025-2026        2025-2026
delta   Delta Science                     merged into waters     2021-2026        2021-2026        2021-2026
eels    Eel Review                        free to read           2020-2027        2025-2026        2025-2026
fens    Wetlands (was Fenland Quarterly)  in the package         2025-2027        2025-2027        2025-2028
gulls   Gull Watch                        on offer               -                -                -
waters  Coastal Waters                    in the package         2027             2027             2027-2028
