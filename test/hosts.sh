#!/bin/sh
# Builds the library for C, and runs the C caller and its tests. It runs in the package's folder.
set -e

stet build --lib c pitot.stet -o dist/c

compile() {
  cc -O2 -Wall -Wextra -Werror -iquote dist/c "$@" dist/c/libpitot.a -pthread -lm
}

compile hosts/c/library_tests.c hosts/c/aircraft.c -o dist/library_tests
dist/library_tests

compile hosts/c/trial.c hosts/c/aircraft.c -o dist/trial
hosts/c/trial_tests.sh dist/trial

# README.md's first C program is this file, and prints what README.md says.
awk '/^```/ && is_inside { exit } is_inside; /^```c$/ { is_inside = 1 }' README.md |
  diff - hosts/c/taped_port.c
compile hosts/c/taped_port.c -o dist/taped_port
printed=$(dist/taped_port)
[ "$printed" = 'shows 100 m at 700 m, with 1 fault' ]
grep -qxF "$printed" README.md
