# Draw the line through C that's parallel to AB. The paper's printed lines may be used.
grid 4 4 ruled
A = (0, 0)
B = (4, 1)
C = (1/2, 2)
AB = line A B
goal parallel to AB through C
