#!/usr/bin/env python3
"""Runs test/largest.py with a product for each of its 50,000 patterns."""
import os
import runpy

os.environ["PRODUCTS"] = "50000"
runpy.run_module("largest")
