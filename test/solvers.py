#!/usr/bin/env python3
"""Tries the solvers on old riddles, since one that found nothing would pass read_back.py."""
from shapes import rectangle
from straight_cuts import two_cuts_would_do
from two_pieces import count_answers

# The solver does find easier ways: no cut at all, a square in halves, and the old staircase.
assert count_answers(rectangle(5, 5), 5) == count_answers(rectangle(12, 3), 6) == 2
assert count_answers(rectangle(9, 4), 6) > 0 and count_answers(rectangle(18, 2), 6) == 0

# Two straight cuts make a square of a strip that's three times as long, but not four.
assert two_cuts_would_do(rectangle(18, 2), 6) and not two_cuts_would_do(rectangle(16, 1), 4)
