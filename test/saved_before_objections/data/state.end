
248596958 4818 11 2 2308
