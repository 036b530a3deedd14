#!/bin/sh
# A sweep of exactly a million crash times is allowed, and finishes.
set -e

# The run with no crash ends five messages after its input, at 999,999us.
printf '.task 0\nrecv r1\nsend r1\njump 0\n' > echo.asm
echo "4 7" > echo.in
"$PROGRAM" sweep echo.asm --input echo.in --latency 199999us --jitter 0s --heartbeat 199999us > summary
grep -q "1,000,000 runs, with a crash from 0us to 999,999us" summary
