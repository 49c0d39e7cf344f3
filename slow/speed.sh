#!/bin/sh
# Times the longest plans, which is too slow for the gate. Run it in the package's folder.
set -e

stet build --lib c chiller.stet -o dist/c
cc -O2 -Wall -Wextra -Werror -Idist/c hosts/c/speed.c dist/c/chiller_rt.c dist/c/libchiller.a -pthread -o dist/speed
dist/speed longest
