
2885963645 6438 6 3 5765
