
1204554091 13574 22 2 5018
