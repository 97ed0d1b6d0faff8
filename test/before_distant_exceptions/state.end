
2726730740 17445 26 2 9361
