
2772197997 6955 35 2 2209
