#!/usr/bin/env python3
"""Packs 500 screens, which takes about a minute. Run it in an empty folder, with the path of an
optimized build in PROGRAM."""
import pathlib
import sys

sys.path.insert(0, str(pathlib.Path(__file__).resolve().parent.parent / "test"))
from checks import check_noise

check_noise(500, 320, 200)
