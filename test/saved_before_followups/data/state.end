
1200651855 5646 16 2 2360
