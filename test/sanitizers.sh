#!/bin/sh
# Runs the walker on damaged images, and short of memory,
# under AddressSanitizer and UndefinedBehaviorSanitizer.
set -eu
. "$(dirname "$0")/helpers.sh"

build_walker_check -O1 -g -fsanitize=address,undefined -fno-sanitize-recover=all
./check_walker damage
./check_walker memory
