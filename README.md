# Layered Sales Tax
A library for C programs, which works out stacked and compounding sales taxes from dated rate tables.
