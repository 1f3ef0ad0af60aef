2 items