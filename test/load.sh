#!/bin/sh
set -e
# The benchmark panics at a mixed version, a misplaced reply or a copy that isn't retired, and it
# hangs if a reply is lost or an old thread never ends.
stet build bench/main.stet -o tmp/bench
timeout 300 tmp/bench

# This one panics if a release doesn't hold each of its 100,000 requests.
stet build bench/releases.stet -o tmp/releases
timeout 300 tmp/releases

# This one panics if a handover moves the wrong ones of its 100,000 calls.
stet build bench/handovers.stet -o tmp/handovers
timeout 300 tmp/handovers
