
2709788318 2916 9 2 2530
