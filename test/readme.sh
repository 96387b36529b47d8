#!/bin/sh
# Runs each program in README.md as a user would. It has to print the block of text that comes next.
set -eu
. test/support/user_project.sh

awk '
  /^```stet$/ { file = "../example" ++n ".stet"; next }
  /^```text$/ { file = "../example" n ".out"; next }
  /^```$/ { file = "" }
  file { print > file }
' "$package/README.md"

for example in ../example*.stet; do
  cp "$example" src/main.stet
  stet run > ../printed
  diff "${example%.stet}.out" ../printed
done
