
1654872120 11050 23 2 5047
