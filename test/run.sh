#!/bin/sh
# Runs the built program, $PROGRAM, on the example copy, and checks its output and exit codes.
set -eu
examples=$(dirname "$0")/../examples

# Runs a command, saves what it prints in the files out and err, and checks its exit code.
expect_exit() {
  expected_code=$1
  shift
  code=0
  "$@" > out 2> err || code=$?
  if [ "$code" != "$expected_code" ]; then
    echo "$*: expected exit code $expected_code, but got $code: $(cat err)"
    exit 1
  fi
}

cp "$examples/copy.txt" "$examples/courier.style" .

expect_exit 1 "$PROGRAM" --style courier.style copy.txt
diff "$examples/printed.txt" out
echo 'copy.txt:9:31: this quotation is never closed: "a mistake.' | diff - err

# A second pass, through a pipe, changes nothing and finds the same fault.
cat "$examples/printed.txt" | expect_exit 1 "$PROGRAM" --style courier.style
diff "$examples/printed.txt" out
echo 'stdin:9:31: this quotation is never closed: “a mistake.' | diff - err

# A report can't send the copy's control characters to the terminal.
printf '"a\033]0;b\007' > control.txt
expect_exit 1 "$PROGRAM" control.txt
if grep -q "$(printf '\033')" err; then echo "an escape character was printed"; exit 1; fi

expect_exit 2 "$PROGRAM" .
expect_exit 0 "$PROGRAM" --help
[ ! -c /dev/full ] || expect_exit 2 sh -c '"$PROGRAM" copy.txt > /dev/full'
