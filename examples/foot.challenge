# Drop a perpendicular from C, and mark where it meets AB.
grid 4 3
A = (0, 0)
B = (4, 1)
C = (1, 3)
AB = line A B
goal F = foot of C on AB
