
1763018940 9709 20 2 4910
