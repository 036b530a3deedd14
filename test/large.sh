#!/bin/sh
# Runs the built program on more work than the simulated tests can afford.
set -e

# Sixteen tasks each hold a request for long enough to be preempted, and then echo it.
for _ in $(seq 16); do echo ".task serve"; done > echo.asm
cat >> echo.asm <<'END'
serve:
    recv r1
    set r2, 100
work:
    sub r2, r2, 1
    bne r2, r0, work
    clock r3
    and r4, r1, 65535
    store r3, r4
    send r1
    jump serve
END

count=200000
seq $count > expected
awk '{ print $1 * 4, $1 }' expected > echo.in
"$PROGRAM" run echo.asm --input echo.in --crash-at 500ms > report
awk '$3 == "primary" || $3 == "standby"' report > outputs

# Both machines answered, the numbers have no gaps or repeats, and each request was answered once.
grep -q primary outputs
grep -q standby outputs
awk '{ print $1 }' outputs | cmp - expected
awk '{ print $5 }' outputs | sort -n | cmp - expected

# Lone CRs at the ends of the lines change nothing.
tr '\n' '\r' < echo.asm > cr.asm
(echo "# requests"; cat echo.in) | tr '\n' '\r' > cr.in
"$PROGRAM" run cr.asm --input cr.in --crash-at 500ms | cmp - report

# The replies are as right across nine crashes, by the last of which a copy has all of memory.
crashes=$(seq -f '--crash-at %gms' 80 80 720)
"$PROGRAM" run echo.asm --input echo.in --spare-after 1ms $crashes > report
grep -q "spare-9 had its copy of 65,536 words" report
awk '$2 ~ /us$/ && $3 ~ /^(primary|standby|spare-[1-8])$/' report > outputs
test "$(awk '{ print $3 }' outputs | sort -u | wc -l)" -eq 10
awk '{ print $1 }' outputs | cmp - expected
awk '{ print $5 }' outputs | sort -n | cmp - expected

# Whichever clock is 100 years ahead, no stamp is earlier than the one before.
printf '.task 0\nrecv r1\nclock r1\nsend r1\njump 0\n' > stamp.asm
for clock in --primary-clock --standby-clock; do
  "$PROGRAM" run stamp.asm --input echo.in --spare-after 1ms $crashes $clock 876000h > report
  awk '$2 ~ /us$/ && $3 ~ /^(primary|standby|spare-[1-8])$/ { print $5 }' report > stamps
  test "$(wc -l < stamps)" -eq $count
  sort -c -n stamps
done

# A crash at every microsecond, with a slower standby and a faster one, has to meet the hard cases.
head -n 40 echo.in > short.in
for speed in 7 500; do
  "$PROGRAM" sweep echo.asm --input short.in --quantum 2us --standby-speed $speed > summary
  grep -q "records were lost in [1-9]" summary
  grep -q "dropped repeats in [1-9]" summary
done

# So does a second crash, even where the jitter lets a dead primary's output outlast the copy.
head -n 400 echo.in > longer.in
for jitter in 20us 300us; do
  "$PROGRAM" sweep echo.asm --input longer.in --quantum 2us --heartbeat 5us --jitter $jitter \
    --spare-after 1us --crash-at 700us > summary
  grep -q "service was lost in [1-9]" summary
  grep -q "records were lost in [1-9]" summary
  grep -q "dropped repeats in [1-9]" summary
done

# A sweep gives up on a task that sends forever once it reads the standby's clock.
printf '.task 0\nclock r1\nshr r1, r1, 50\nbeq r1, r0, 5\nsend 1\njump 3\nhalt\n' > flood.asm
code=0
"$PROGRAM" sweep flood.asm --standby-clock 876000h > summary 2> complaint || code=$?
test $code -eq 2
test ! -s summary
grep -q "a crash at 0us made a run go over 10,000,040 instructions: use --stop-at" complaint

# The largest speeds and lag don't overflow.
most=72057594037927936
"$PROGRAM" run echo.asm --input short.in --crash-at 100us \
  --primary-speed $most --standby-speed $most --max-lag $most > report
grep -q "40 outputs accepted" report
"$PROGRAM" run echo.asm --input longer.in --spare-after 1us --crash-at 100us --crash-at 900us \
  --primary-speed $most --standby-speed $most --max-lag $most > report
grep -q "400 outputs accepted" report

# A message may take exactly a million heartbeats.
printf '.task 0\nsend 5\nhalt\n' > once.asm
"$PROGRAM" run once.asm --latency 100s --jitter 0s > report
cmp - report <<'END'
Output
  number     accepted  from     task  value
       1  300,000,000us  primary     0  5

Log
  6 bytes in 3 records, for 2 instructions
  0 preemptions, 1 dispatch, 0 inputs, 0 clock readings, 1 output, 1 marker

Lag
  the standby was at most 2 instructions behind
  from logging to replay: mean 100,000,000us, longest 100,000,000us
  output held for its ack: mean 200,000,000us, longest 200,000,000us

Takeover
  none: no crash was injected

End
  at 500,000,000us, after 2 instructions, with 0 of 0 inputs delivered

Checks
  memory and registers were identical at 3 log positions
  no output left the primary before the standby had its record
  1 output accepted, each once and with no gaps, and 0 repeats dropped
END
