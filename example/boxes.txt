3 Box A
11 North #2
6 Late post
