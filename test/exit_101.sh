#!/bin/bash
# Tests that README.md gives each way to get exit code 101 from a walker that hasn't crashed.
# It's for bash, since other shells count `ulimit -f` in smaller blocks.
set -eu
. "$(dirname "$0")/helpers.sh"

# expect_101 WORDS COMMAND... runs the command, whose cause README.md has to give in these words.
expect_101() {
  words=$1
  shift
  code=0
  "$@" 2> errors || code=$?
  [ "$code" = 101 ] || { echo "$*: expected exit code 101, but got $code"; exit 1; }
  tr -s '\n ' ' ' < "$example/../README.md" | grep -qF "$words" ||
    { echo "$*: exits with 101, but README.md doesn't say: $words"; exit 1; }
}

check_within() { (ulimit -f "$1" && "$PROGRAM" image "$example/instrument.shares"); }
help_without_output() { "$PROGRAM" --help >&-; }

build_image < "$example/instrument.layout" > image
expect_101 'ulimit -f 512' check_within 512
grep -q 'too many open files' errors
check_within 1024 | grep -q '^isolated: '
expect_101 "the help can't be written" help_without_output
