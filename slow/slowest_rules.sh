#!/bin/sh
# Runs test/largest.py with the rules that take longest to evaluate. It needs the same settings.
# Give it a program from `stet build`, since a development build takes over 30 s to judge them.
set -e
exec python3 "$(dirname "$0")/../test/largest.py" --slowest
