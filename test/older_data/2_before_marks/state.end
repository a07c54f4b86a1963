
215352483 2568 10 2 1715
