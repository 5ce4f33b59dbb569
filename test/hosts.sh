#!/bin/sh
# Builds the library for C, and runs the C caller and its tests. It runs in the package's folder.
set -e

stet build --lib c pitot.stet -o dist/c

compile() {
  cc -O2 -Wall -Wextra -Werror -iquote dist/c "$@" dist/c/libpitot.a -pthread -lm
}

compile hosts/c/library_tests.c hosts/c/aircraft.c -o dist/library_tests
dist/library_tests

compile hosts/c/trial.c hosts/c/aircraft.c -o dist/trial
hosts/c/trial_tests.sh dist/trial
