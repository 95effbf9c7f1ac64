#!/bin/sh
set -eu
# Tests the output and exit codes of the built program, $PROGRAM. It runs in an empty folder.

expect_text() {
  grep -qF -- "$2" "$1" || { echo "expected '$2' in $1, but got: $(cat "$1")"; exit 1; }
}

printf 'network line 6\nat 1 send\n' | "$PROGRAM" run - > out
expect_text out 'circle: drained. The queues were empty at tick 7.'

code=0
"$PROGRAM" run missing 2> err || code=$?
[ "$code" = 2 ]
expect_text err 'no such file or folder'

# Output that's lost to a full disk, and to a reader that has gone.
code=0
"$PROGRAM" play 1980 > /dev/full 2> err || code=$?
[ "$code" = 3 ]
expect_text err 'output was lost'

{ "$PROGRAM" play 1980 --watch circle --ticks 10000 2> err || echo $? > code; } | true
[ "$(cat code)" = 141 ]
[ ! -s err ]

# The examples in README.md.
"$PROGRAM" list > out
expect_text out 'off-and-on'
"$PROGRAM" play 1980 > out
expect_text out '#8 beats #44'
"$PROGRAM" play 1980 --watch circle --ticks 30 > out
expect_text out '*40 *8 *40 *44'
"$PROGRAM" play 1980 --also 'at 80 reboot all' > out
expect_text out 'circle: drained.'
"$PROGRAM" play the-patch > out
expect_text out 'circle: drained.'
"$PROGRAM" play the-patch --peek 89 > out
expect_text out 'circle: undecided, with 75 updates waiting.'
"$PROGRAM" show 1980 > mine.txt
"$PROGRAM" run mine.txt > out
expect_text out 'circle: ENDLESS'

# A storm among 1,000 routers.
printf 'network grid 40 25\nlifetime 100\nsource 1 44\nat 5 flip 2 2 5\nat 5 flip 2 5\nat 5 flip 2 2\n' > large
"$PROGRAM" run large > out
expect_text out 'circle: ENDLESS'
expect_text out 'lollipop: ENDLESS'
expect_text out 'plain: overloaded'

# A chase round a long ring, before and after it has reached every router.
chase='source 1 44\nat 1 flip 1 2 5\nat 1 flip 2 2\nat 5 flip 3 0 0\n'
printf "network ring 1000\n$chase" | "$PROGRAM" run - --ticks 1100 > out
expect_text out 'on a loop of 1,000 routers'
printf "network ring 1000\n$chase" | "$PROGRAM" run - > out
expect_text out 'circle: undecided'

# The most routers, with the latest event, run for just the most ticks.
printf 'network grid 40 25\nat 9800 send\n' | "$PROGRAM" run - > out
diff - out << 'END'
All three schemes face one script: 1 event on 1,000 routers and 1,935 lines, for 10,000 ticks.

Most updates waiting in queues
     ticks  circle              lollipop            plain
    1-1000    0                   0                 146 ██████████████
 1001-2000    0                   0                 146 ██████████████
 2001-3000    0                   0                 146 ██████████████
 3001-4000    0                   0                 146 ██████████████
 4001-5000    0                   0                 146 ██████████████
 5001-6000    0                   0                 146 ██████████████
 6001-7000    0                   0                 146 ██████████████
 7001-8000    0                   0                 146 ██████████████
 8001-9000    0                   0                 146 ██████████████
9001-10000  146 ██████████████  146 ██████████████  146 ██████████████

circle: drained. The queues were empty at tick 9864.
  Every router has had the latest news since tick 9863.

lollipop: drained. The queues were empty at tick 9864.
  Every router has had the latest news since tick 9863.

plain: drained. The queues were empty at tick 9864.
  The source's timer has sent more since, and the run ended with 142 updates waiting.
  The source refreshes its update every 80 ticks, so that it doesn't age out.
  Every router has had the latest news since tick 9863.
END

# A storm among the most routers and lines, with remedies for all the other events that fit.
{
  printf 'network ring 1000\nsource 1 44\n'
  awk 'BEGIN { for (n = 0; n < 1000; n++) for (k = 2; k <= 5; k++) print "link", n + 1, (n + k) % 1000 + 1 }'
  printf 'at 5 flip 2 %s\n' 2 5 5 2
  awk 'BEGIN { for (n = 1; n <= 498; n++) print "at 600 patch", n, "\nat 600 cut", n + 500, n + 501 }'
} > treated
"$PROGRAM" run treated --ticks 10000 > out
expect_text out '1,000 events on 1,000 routers and 5,000 lines, for 10,000 ticks.'
expect_text out 'It ends with 498 lines cut and 498 routers patched.'
expect_text out 'circle: ENDLESS'
expect_text out 'between 499 and 500'

# A late peek at that storm adds five lines, and changes none.
"$PROGRAM" run treated --ticks 10000 --peek 9999 > peeked
head -n "$(($(wc -l < peeked) - 5))" peeked | diff out -
expect_text peeked 'At the end of tick 9999:'
expect_text peeked '  circle: ENDLESS, with'

# A huge script is refused at its first line too many, and its writer never gets to finish.
for ending in '\n' '\r'; do
  code=0
  { echo 'link a b'; yes 'at 1 send' | head -n 5000000 | tr '\n' "$ending" && touch finished; } |
    "$PROGRAM" run - > out 2> err || code=$?
  [ "$code" = 2 ]
  [ ! -s out ]
  [ ! -e finished ]
  expect_text err 'line 1002 (at 1 send): a script has at most 1,000 events'
done

# So is a line of 300 MB, which isn't printed back.
code=0
{ echo 'link a b'; head -c 300000000 /dev/zero | tr '\0' '#' && touch finished; } |
  "$PROGRAM" run - > out 2> err || code=$?
[ ! -e finished ] || { echo 'all of the line was read'; exit 1; }
[ "$code" = 2 ]
[ ! -s out ]
[ "$(cat err)" = 'floods: line 2: a line has at most 4,000 bytes' ]
