
364618204 10937 16 2 5485
