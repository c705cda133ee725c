
3069564095 2400 8 2 1927
