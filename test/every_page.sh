#!/bin/sh
# Checks the walker's word on how many pages an entry decides, by translating every one of them.
set -eu
. "$(dirname "$0")/helpers.sh"

build_walker_check -O3
./check_walker pages
