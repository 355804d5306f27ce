#!/bin/sh
set -e
# This is too long a check to share a script with those in strain.sh.
stet build test/strain/main.stet -o tmp/memory_limit
timeout 300 tmp/memory_limit replies every_hog
