line,kind,adopted
Property tax,revenue,900000.00
Fees and charges,revenue,100000.00
Roads,spending,800000.00
Parks,spending,120000.00
Library,spending,80000.00
Reserves,reserves,25000.00
