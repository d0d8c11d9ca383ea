#!/bin/sh
# Tests the output and exit codes of the built program, $PROGRAM. It runs in an empty folder.
set -eu

# Runs a command, saves what it prints in the files out and err, and checks its exit code.
expect_exit() {
  expected_code=$1
  shift
  code=0
  "$@" > out 2> err || code=$?
  if [ "$code" != "$expected_code" ]; then
    echo "$*: expected exit code $expected_code, but got $code: $(cat err)"
    exit 1
  fi
}

expect_text() {
  grep -qF -- "$2" "$1" || { echo "expected '$2' in $1, but got: $(cat "$1")"; exit 1; }
}

tree='((A,B),(C,D))'
printf 'chrom pos damage A B C D\n1 10 0 1 0.5 0.75 0.25\n1 20 0 NA 1 0 1\n' > in
expect_exit 0 "$PROGRAM" --tree "$tree" in
expect_text out 'Present in all four groups: 1 site in 1 block'
expect_text out '((A,B),(C,D))   0.25000000'
expect_text out 'Note: no site that was used is marked as damage-prone'

# A name is compared byte for byte, even if it isn't UTF-8.
printf 'chrom pos damage A B C D\n\376 1 0 1 0 1 0\n\377 1 0 1 0 1 0\n' > latin
expect_exit 0 "$PROGRAM" --tree "$tree" --skip "$(printf '\377')" latin
expect_text out 'Read 1 site.'
expect_text out 'Skipped: � (1 site).'

# So is a group's. This is Solutré in Latin-1.
printf 'chrom pos damage Lena Yana Botai Solutr\351\n1 1 0 1 0 1 0\n' > latin
expect_exit 0 "$PROGRAM" --tree "$(printf '((Lena,Yana),(Botai,Solutr\351))')" latin
expect_text out 'Proposed tree: ((Lena,Yana),(Botai,Solutr�))'
expect_text out 'Present in all four groups: 1 site in 1 block'
expect_exit 1 "$PROGRAM" --tree "$(printf '((Lena,Yana),(Botai,Solutr\350))')" latin
expect_text err "the tree's group Solutr\\x{e8} isn't in the header"

echo '1 30 0 2 0 0 0' >> in
expect_exit 1 "$PROGRAM" --tree "$tree" in
expect_text err 'line 4: field 4'

expect_exit 2 "$PROGRAM" --tree "$tree" missing
expect_text err 'no such file or folder'

expect_exit 0 "$PROGRAM" --help
expect_text out usage
expect_text out '--skip NAMES'
