#!/bin/sh
# Tests the output and exit codes of the built program, $PROGRAM. It runs in an empty folder.
set -eu

# Runs a command, saves what it prints in the files out and err, and checks its exit code.
expect_exit() {
  expected_code=$1
  shift
  code=0
  "$@" > out 2> err || code=$?
  if [ "$code" != "$expected_code" ]; then
    echo "$*: expected exit code $expected_code, but got $code: $(cat err)"
    exit 1
  fi
}

expect_text() {
  grep -qF -- "$2" "$1" || { echo "expected '$2' in $1, but got: $(cat "$1")"; exit 1; }
}

printf 'card Study\n  on play\n    you draw 2 cards\n' > in
printf 'Study\n  Draw two cards.\n' > expected
expect_exit 0 "$PROGRAM" text in
diff expected out

expect_exit 2 "$PROGRAM" text missing
expect_text err 'no such file or folder'

expect_exit 0 "$PROGRAM" --help
expect_text out usage

# A link is judged by the file that it leads to, and stays a link.
echo 'my notes' > notes
ln -s notes notes.html
expect_exit 2 "$PROGRAM" sheets in notes.html
expect_text err "notes.html isn't a page of sheets"

ln -s page link
expect_exit 0 "$PROGRAM" sheets in link
cp page fresh
echo 'stale' >> page
expect_exit 0 "$PROGRAM" sheets in link
test -L link
cmp fresh page

# Sending the output to a file doesn't make that file safe to replace.
expect_exit 2 sh -c '"$PROGRAM" sheets in notes >> notes'
echo 'my notes' | cmp - notes

# Devices and pipes aren't read, and a standard stream goes wherever the shell sent it.
expect_exit 0 "$PROGRAM" sheets in /dev/null
"$PROGRAM" sheets in /dev/stdout | cmp - fresh
mkfifo pipe
timeout 60 cat pipe > piped &
expect_exit 0 timeout 60 "$PROGRAM" sheets in pipe
wait
cmp fresh piped

for stream in /dev/stdout /dev/stderr /dev/fd/1 /dev/fd/2; do
  cp notes log
  "$PROGRAM" sheets in "$stream" >> log 2>&1
  cat notes fresh | cmp - log
done
