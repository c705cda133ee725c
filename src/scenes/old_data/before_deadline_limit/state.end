
4258083269 2089 6 2 1928
