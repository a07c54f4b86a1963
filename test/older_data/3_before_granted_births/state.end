
4040392067 3541 15 2 1834
