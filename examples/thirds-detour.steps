# A longer answer to thirds.challenge, in which every step is used.
a = line (1, 2) (2, 0)
P = cross a AB
b = line (2, 2) (3, 3)
c = line (3, 2) (4, 1)
M = cross b c
d = line M (3, 0)
Q = cross d AB
