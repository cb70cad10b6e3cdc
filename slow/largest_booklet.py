#!/usr/bin/env python3
"""Reads back the largest booklet, without picks and then with 60, in 10 to 20 minutes.

Set PROGRAM to the built program.
"""
import pathlib
import sys

sys.path.insert(0, str(pathlib.Path(__file__).resolve().parent.parent / "test"))
from booklets import check_booklet

check_booklet(60, 1, "--size 16 --pieces 3")
check_booklet(60, 1, "--size 16 --pieces 3", picks=range(160, 100, -1))
