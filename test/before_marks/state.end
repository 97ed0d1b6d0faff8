
3251323042 13985 21 2 8608
