trucks
4
