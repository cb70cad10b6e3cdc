"""Runs the built program, whose path is in PROGRAM."""
import os
import subprocess


def run(options):
    """Returns what it prints, and raises an error if it fails."""
    return subprocess.check_output([os.environ["PROGRAM"], *options.split()], text=True)
