#!/bin/sh
# Runs each whole program in README.md as a user would. If a block of text comes next, that has to
# be what the program prints.
set -eu
. test/support/user_project.sh

awk '
  /^```stet$/ { file = "../example" ++n ".stet"; next }
  /^```text$/ { file = "../example" n ".out"; next }
  /^```$/ { file = "" }
  file { print > file }
' "$package/README.md"

compared=0
for example in $(grep -l '^fn main' ../example*.stet); do
  cp "$example" src/main.stet
  stet run > ../printed
  if [ -f "${example%.stet}.out" ]; then
    diff "${example%.stet}.out" ../printed
    compared=$((compared + 1))
  fi
done

[ "$compared" -gt 0 ]
