
2268632768 23245 42 2 4907
