#!/bin/sh
# Runs test/largest.py with the rules that take longest to evaluate. It needs the same settings.
set -e
exec python3 "$(dirname "$0")/../test/largest.py" --slowest
