#!/usr/bin/env python3
"""The largest case of a slow link, which writes over 1 GB to the current folder.

Run it from an empty folder, with the built program's path in PROGRAM and a free port in PORT.
"""
import pathlib
import sys

sys.path.insert(0, str(pathlib.Path(__file__).resolve().parent.parent / "test"))
from slow_link import slow_consumers_get_their_bundles

slow_consumers_get_their_bundles(1024, consumers=330, least_bundles=300)
