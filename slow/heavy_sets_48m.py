#!/usr/bin/env python3
"""Amends a missing header at the lowest limit that holds its lines, which takes an optimized build.

Run it from an empty folder, with the built program's path in PROGRAM and a free port in PORT.
"""
import pathlib
import sys

sys.path.insert(0, str(pathlib.Path(__file__).resolve().parent.parent / "test"))
from amendments import a_missing_header_names_heavy_sets

a_missing_header_names_heavy_sets(48)
