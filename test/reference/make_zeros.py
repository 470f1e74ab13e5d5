# Prints zeros.txt. It needs mpmath, which shares no code with the C library.
# Each line is an order's zeros, up to and including the first that's past 77.
import itertools
import mpmath

for order in itertools.count():
    row = []
    while not row or row[-1] <= 77:
        row.append(float(mpmath.besseljzero(order, len(row) + 1)))
    print(" ".join(f"{zero:.9f}" for zero in row))
    if len(row) == 1:
        break
