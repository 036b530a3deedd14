#!/bin/sh
# An input that's exactly a billion heartbeats away is answered. This takes about two minutes:
#     PROGRAM=tmp/shadow slow/latest_input.sh
set -e

folder=$(mktemp -d)
trap 'rm -r "$folder"' EXIT
printf '.task 0\nrecv r1\nsend r1\njump 0\n' > "$folder/echo.asm"
echo "100000000000 7" > "$folder/echo.in"
"$PROGRAM" run "$folder/echo.asm" --input "$folder/echo.in" > "$folder/report"
grep -q "1 output accepted" "$folder/report"
