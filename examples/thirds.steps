# A student's answer to thirds.challenge.
a = line (0, 0) (4, 3)
b = line (1, 2) (2, 0)
P = cross b AB
c = line (1, 0) (1, 3)
M = cross c a
d = line (2, 0) (3, 3)
e = line (2, 3) (3, 1)
Q = cross d e
f = line (4, 3) (4, 0)
R = cross e AB
