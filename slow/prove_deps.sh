#!/bin/sh
# Adds the package to a new program, and proves it there with the command that `stet add` suggests.
# That gets none of proofs/found/, and an empty cache keeps it from using any other earlier proof.
# Run this from the package's folder.
set -eu

cache=empty
. test/support/new_program.sh

grep 'stet prove deps' added.txt
stet prove deps
