
1648102783 9809 15 2 4630
