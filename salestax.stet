// Works out the taxes on an invoice, for a caller in C.
