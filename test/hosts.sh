#!/bin/sh
# Builds the library for C, and runs the C tests, the demo and README.md's example. It runs in the
# package's folder.
set -e

stet build --lib c chiller.stet -o dist/c

build() {
  program=$1
  shift
  cc -O2 -Wall -Wextra -Werror -Idist/c -Idist "$@" dist/c/chiller_rt.o dist/c/chiller_try.o \
    dist/c/libchiller.a -pthread -o "dist/$program"
}

# Prints README.md's block of code in one language.
from_readme() { sed -n "/^\`\`\`$1\$/,/^\`\`\`\$/p" README.md | sed '1d;$d'; }

# Runs a program, and fails if it reads freed memory or leaks. Without valgrind, it just runs it.
checked() {
  if command -v valgrind > /dev/null; then set -- valgrind -q --leak-check=full --error-exitcode=1 "$@"; fi
  "$@"
}

for part in rt try; do cc -O2 -Wall -Wextra -Werror -c dist/c/chiller_$part.c -o dist/c/chiller_$part.o; done
from_readme c > dist/example.c
for program in tests job speed; do build $program hosts/c/$program.c; done
build demo -include hosts/c/empty_heaps.h hosts/c/demo.c
build example -include hosts/c/empty_heaps.h dist/example.c

checked dist/example > dist/example.txt
from_readme text | diff - dist/example.txt

checked dist/demo > dist/demo.txt
grep -Fx 'Energy 8401.8 kWh, start costs 64.0 kWh, shortfall 100 kWh.' dist/demo.txt
grep -Fx '14 of 24 hours are protected. No plan is better.' dist/demo.txt
grep -Ex 'none +8465.8 +0.00 +100 +0 +0 +0 +14 +2' dist/demo.txt
grep -Ex 'standby +8573.2 +1.27 +100 +6200 +6200 +7 +17 +9' dist/demo.txt
grep -Ex 'running +8678.0 +2.51 +100 +6200 +6200 +7 +17 +17' dist/demo.txt

dist/tests
checked dist/job
dist/speed
