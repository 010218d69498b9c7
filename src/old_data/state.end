
2553664804 25228 47 2 5014
