#!/usr/bin/env python3
"""test/full_server.py, filled with uploads and once its assignments have expired. Set PROGRAM and PORT first."""
import os
import subprocess
import sys

script = os.path.join(os.path.dirname(__file__), "..", "test", "full_server.py")
subprocess.run([sys.executable, script, "uploads", "310"], check=True)
