
1915416304 3505 8 2 1856
