#!/bin/sh
# Builds the library for C, and tests it through its callers. It runs in the package's folder.
set -eu

stet build --lib c checker.stet -o dist/c
compile() {
  cc -O2 -Wall -Wextra -Werror -iquote dist/c "hosts/c/$1.c" dist/c/checker_rt.c dist/c/libchecker.a \
    -pthread -o "dist/$1"
}

compile runner
sh hosts/c/runner_test.sh dist/runner
sh hosts/c/disturbed_test.sh dist/runner

compile load_test
dist/load_test
