#!/bin/sh
# Builds the library for C, and runs the C tests and the demo. It runs in the package's folder.
set -e

stet build --lib c chiller.stet -o dist/c
for program in tests job speed demo; do
  cc -O2 -Wall -Wextra -Werror -Idist/c hosts/c/$program.c dist/c/chiller_rt.c dist/c/chiller_try.c \
    dist/c/libchiller.a -pthread -o dist/$program
done

# Runs a program, and fails if it reads freed memory or leaks. Without valgrind, it just runs it.
checked() {
  if command -v valgrind > /dev/null; then set -- valgrind -q --leak-check=full --error-exitcode=1 "$@"; fi
  "$@"
}

dist/tests
checked dist/job
dist/speed
dist/demo > dist/demo.txt
grep -Fx 'Energy 8401.8 kWh, start costs 64.0 kWh, shortfall 100 kWh.' dist/demo.txt
grep -Fx '14 of 24 hours are protected. No plan is better.' dist/demo.txt
grep -Ex 'none +8465.8 +0.00 +100 +0 +0 +0 +14 +2' dist/demo.txt
grep -Ex 'standby +8573.2 +1.27 +100 +6200 +6200 +7 +17 +9' dist/demo.txt
grep -Ex 'running +8678.0 +2.51 +100 +6200 +6200 +7 +17 +17' dist/demo.txt
