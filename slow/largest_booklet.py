#!/usr/bin/env python3
"""Reads back the largest booklet, in about five minutes. Set PROGRAM to the built program."""
import pathlib
import sys

sys.path.insert(0, str(pathlib.Path(__file__).resolve().parent.parent / "test"))
from booklets import check_booklet

check_booklet(60, 1, "--size 16 --pieces 3")
