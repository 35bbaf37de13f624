#!/bin/sh
# Tests the output and exit codes of the built program, $PROGRAM. It runs in an empty folder.
set -eu

# Runs a command, saves what it prints in the files out and err, and checks its exit code.
expect_exit() {
  expected_code=$1
  shift
  code=0
  "$@" > out 2> err || code=$?
  if [ "$code" != "$expected_code" ]; then
    echo "$*: expected exit code $expected_code, but got $code: $(cat err)"
    exit 1
  fi
}

expect_text() {
  grep -qF -- "$2" "$1" || { echo "expected '$2' in $1, but got: $(cat "$1")"; exit 1; }
}

printf 'Count\nAdd: Count\n' > skills
printf 'Ana\ny\nn\n' > answers
expect_exit 0 "$PROGRAM" skills < answers
expect_text out 'Add: Ana'

# Forty unrelated skills have 2^40 sets, which would take 2 TB.
seq 40 > unrelated
expect_exit 1 "$PROGRAM" unrelated
expect_text err 'than the limit of 10,000,000'

# A folder can be opened as standard input, but not read.
expect_exit 2 "$PROGRAM" skills < .
expect_text out 'Nobody was tested'

expect_exit 2 "$PROGRAM" missing
expect_text err 'no such file or folder'

expect_exit 0 "$PROGRAM" --help
expect_text out usage
# The copy goes beside a class file outside the working folder too, and is as private. A folder or a
# dangling link takes a name.
mkdir -p sitting year/class.before-drop-1
ln -s ../nowhere year/class.before-drop-2
printf 'pupil: Ana\r\nno: Halves' | tee original > year/class
chmod 600 year/class
cd sitting
expect_exit 0 "$PROGRAM" ../skills --class ../year/class --drop-stale < /dev/null
expect_text out 'The class as it was is kept in ../year/class.before-drop-3'
cd ..
cmp original year/class.before-drop-3
ls -l year/class.before-drop-3 > out
expect_text out '-rw-------'

# This name leaves no room for the copy's.
long_name=$(printf '%0245d' 0)
cp original "$long_name"
expect_exit 2 "$PROGRAM" skills --class "$long_name" --drop-stale < /dev/null
expect_text err "can't copy the class file"
cmp original "$long_name"
