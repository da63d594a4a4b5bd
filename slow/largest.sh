#!/bin/sh
# The largest series, with the whole fleet in every race. Set PROGRAM to the built server.
set -e
PORT=${PORT:-8090} "$(dirname "$0")/../test/largest.py" 200
