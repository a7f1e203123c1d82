#!/bin/sh
# Builds the library for C, and runs the programs that call it. It runs in the package's folder.
set -eu

stet build --lib c cartogram.stet -o dist/c
compile() {
  cc -O2 -Wall -Wextra -Werror -iquote dist/c "hosts/c/$1.c" dist/c/libcartogram.a -pthread -lm -o "dist/$1"
}

compile election
dist/election > dist/election.svg
test "$(grep -c '<polygon' dist/election.svg)" = 162

compile test_resize
dist/test_resize

compile test_speed
dist/test_speed

# README.md's example prints what it says it does.
sed -n '/^```c$/,/^```$/p' README.md | sed '1d;$d' > dist/example.c
cc -O2 -Wall -Wextra -Werror -iquote dist/c dist/example.c dist/c/libcartogram.a -pthread -lm -o dist/example
grep -qF "It prints \`$(dist/example)\`" README.md
