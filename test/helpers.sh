# Shared by the scripts in this folder.
example=$(dirname "$0")/../example

build_image() { python3 "$example/build_image.py"; }

# Prints each argument once for every i below a count, as a Python f-string.
repeat() {
  python3 -c '
import sys
for line in sys.argv[2:]:
    print("\n".join(eval(f"[f{line!r} for i in range({sys.argv[1]})]")))' "$@"
}

# expect_verdict CODE ARGUMENT... runs the built program. Checks its exit code, and that what it
# prints on both streams is this function's standard input. If $max_seconds is set, it has to end in
# time.
expect_verdict() {
  expected=$1
  shift
  code=0
  timeout "${max_seconds:-0}" "$PROGRAM" "$@" > printed 2>&1 < /dev/null || code=$?
  diff - printed
  [ "$code" = "$expected" ] || { echo "$*: expected exit code $expected, but got $code"; exit 1; }
}

# Builds ./check_walker as strict standard C, with any more options for the compiler.
build_walker_check() {
  here=$(dirname "$0")
  cc -std=c11 -pedantic -Wall -Wextra -Werror "$@" -I"$here/../walker" -o check_walker \
    -Dmalloc=scarce_malloc -Dcalloc=scarce_calloc "$here/check_walker.c" "$here/../walker/remap.c"
}
