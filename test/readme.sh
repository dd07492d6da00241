#!/bin/sh
# Runs each program in README.md as it's shown there, and compares what it prints with the text
# block that follows it. A program that has none fails.
set -eu

. test/support/new_program.sh

awk -v folder="$folder" '
  /^```stet$/ { file = folder "/" ++count ".stet"; next }
  /^```text$/ { file = folder "/" count ".txt"; next }
  /^```/ { file = "" }
  file { print >file }
' "$package/README.md"

for program in "$folder"/*.stet; do
  cp "$program" src/main.stet
  stet run >printed.txt
  diff "${program%.stet}.txt" printed.txt
done
