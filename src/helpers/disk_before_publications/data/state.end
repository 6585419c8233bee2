
3580528691 7020 16 2 4472
