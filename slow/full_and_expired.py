#!/usr/bin/env python3
"""test/full_server.py, with more memory and once its assignments have expired. Set PROGRAM and PORT first."""
import os
import subprocess
import sys

script = os.path.join(os.path.dirname(__file__), "..", "test", "full_server.py")
subprocess.run([sys.executable, script, "128M", "310"], check=True)
