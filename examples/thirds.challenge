# Divide the slanted segment AB into thirds.
grid 4 3
A = (0, 1)
B = (4, 2)
AB = line A B
goal divide A B into 3
