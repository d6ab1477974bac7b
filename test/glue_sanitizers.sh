#!/bin/sh
# Runs src/walker.c, which connects the walker to Stet,
# under AddressSanitizer and UndefinedBehaviorSanitizer.
set -eu
. "$(dirname "$0")/helpers.sh"
project=$(dirname "$0")/..

# Stet writes the glue's header beside it, so work on a copy.
mkdir src
cp "$project/package.stet" .
cp "$project"/src/*.stet "$project/src/walker.c" src
stet foreign c src/walker.stet > /dev/null

# The header declares helpers that the glue doesn't use.
cc -std=c11 -pedantic -Wall -Werror -Wno-unused-function \
  -O1 -g -fsanitize=address,undefined -fno-sanitize-recover=all \
  -Isrc -I"$project/walker" -o check_glue "$project/test/check_glue.c"

build_image < "$example/instrument.layout" > instrument

# The first name has all 28 characters, so no zero byte ends it.
build_image > longest_name <<END
spectrometer-front-end-adc-0 0x0 0x1000 1g w
dsp 0x0 0x40000000 1g r
END

ASAN_OPTIONS=detect_stack_use_after_return=1 ./check_glue instrument longest_name
