#!/bin/sh
# Runs each command that README.md shows after a "$", and checks that it prints what's shown there.
set -eu
. "$(dirname "$0")/helpers.sh"

mkdir tmp
ln -s "$PROGRAM" tmp/main
ln -s "$example" example

# An example goes on to the next blank line.
sed -n '/^    \$ /,/^$/s/^    //p' "$example/../README.md" > shown
[ -s shown ] || { echo "README.md has no examples"; exit 1; }

sed -n 's/^\$ //p' shown | while read -r command; do
  printf '$ %s\n' "$command"
  sh -c "$command" 2>&1 < /dev/null || [ $? = 1 ] || echo 'It gave no verdict.'
done | diff shown -
