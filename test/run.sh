#!/bin/sh
# Tests the output and exit codes of the built program, $PROGRAM. It runs in an empty folder.
set -eu

# Runs a command, saves what it prints in the files out and err, and checks its exit code.
expect_exit() {
  expected_code=$1
  shift
  code=0
  "$@" > out 2> err || code=$?
  if [ "$code" != "$expected_code" ]; then
    echo "$*: expected exit code $expected_code, but got $code: $(cat err)"
    exit 1
  fi
}

expect_text() {
  grep -qF -- "$2" "$1" || { echo "expected '$2' in $1, but got: $(cat "$1")"; exit 1; }
}

printf 'alloc a 8\nfree a\nalloc b 100\n' > good
expect_exit 0 "$PROGRAM" --sizes 32,128 good
expect_text out 'own peak'

expect_exit 1 "$PROGRAM" --sizes 32 good
expect_text err 'good:3: the request is larger than the largest block'

expect_exit 2 "$PROGRAM" --sizes 32 missing
expect_text err 'no such file or folder'

expect_exit 0 "$PROGRAM" --help
expect_text out usage
expect_text out '--margin PERCENT'

{ cat good; yes '# padding' | head -n 20000; } > long
cat long | expect_exit 0 "$PROGRAM" --sizes 32,128 /dev/stdin
expect_text out 'refused at /dev/stdin:1: alloc a 8'

true | expect_exit 1 "$PROGRAM" --sizes 32,128 good /dev/stdin
expect_text err '/dev/stdin:1: the trace has no requests'

{ cat long; printf 'alloc c 12'; } | expect_exit 1 "$PROGRAM" --sizes 32,128 /dev/stdin
expect_text err '/dev/stdin:20004: the last line has no line break, so the trace may be cut short'

{ cat long; printf '# c\ralloc c 8\n'; } | expect_exit 1 "$PROGRAM" --sizes 32,128 /dev/stdin
expect_text err "/dev/stdin:20004: a carriage return alone doesn't end a line"

# A pipe is opened after the long files have been read, so its writer can change one at that point.
mkfifo pipe
{ echo 'free b' >> long; cat good; } > pipe &
expect_exit 0 "$PROGRAM" --sizes 32,128 long pipe
expect_text out 'refused at long:1: alloc a 8'
wait

{ printf 'alloc x 1\nfree x\n'; cat long; } > longer
{ cp longer long; cat good; } > pipe &
expect_exit 2 "$PROGRAM" --sizes 32,128 long pipe
expect_text err 'changed'
wait

{ echo 'alloc z 1' > long; cat good; } > pipe &
expect_exit 2 "$PROGRAM" --sizes 32,128 long pipe
expect_text err 'changed'
wait

# This has more live requests than two-byte codes can tell apart, or than a lane can count.
{ seq 70000 | sed 's/.*/alloc & 8/'; seq 70000 | sed 's/.*/free &/'; echo 'alloc z 100'; } > crowded
expect_exit 0 "$PROGRAM" --sizes 32,128 crowded
expect_text out '32-byte pool, with 69998 instead of 69999:'
expect_text out 'refused at crowded:70000: alloc 70000 8'
expect_text out 'live requests: 69999 x 32'

# A file named + is written ./+, and a pipe can be anywhere in a sequence.
echo 'free b' > +
cat good | expect_exit 0 "$PROGRAM" --sizes 32,128 crowded + /dev/stdin + ./+
expect_text out '+ ./+                0            1'

# A startup is read only once, however many sequences it begins.
cat good | expect_exit 0 "$PROGRAM" --sizes 32,128 ./+ ./+ + good --startup=/dev/stdin
expect_text out 'refused at /dev/stdin:1: alloc a 8'

# Sequences share a startup's codes, which may be wider or narrower than their own.
echo 'free z' > leave
expect_exit 0 "$PROGRAM" --sizes 32,128 --startup crowded leave good
expect_text out 'refused at crowded:70000: alloc 70000 8'
expect_exit 0 "$PROGRAM" --sizes 32,128 --startup good ./+ crowded
expect_text out 'live requests: 69999 x 32, 1 x 128'

# With 10% more in each pool, the b's get 64-byte blocks, and the c's take those that the d's need.
allocs() { seq "$2" | sed "s/.*/alloc $1& $3/"; }
frees() { seq "$2" | sed "s/.*/free $1&/"; }
{
  allocs h 100000 8; allocs a 10000 8; allocs b 10000 64; frees a 10000
  allocs c 10000 64; frees b 10000; allocs d 10000 128
} > displacing
expect_exit 0 "$PROGRAM" --sizes 32,64,128 --margin 10 displacing
expect_text out '        64   19000  1216000'
expect_text out '     total  140000  6144000'
