
2886232945 11127 13 2 4796
