# allowances

A package that decides, tick by tick, how many bytes each of a carrier's subscribers may send.
