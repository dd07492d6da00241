#!/bin/sh
# Adds the package to a new program, and proves it there with the command that `stet add` suggests.
# That gets none of proofs/found/, and an empty cache keeps it from using any other earlier proof.
# Run this from the package's folder.
set -eu

package=$PWD
folder=$(mktemp -d)
trap 'rm -rf "$folder"' EXIT
export STET_CACHE="$folder/cache"
stet new "$folder/user" tool empty >/dev/null
cd "$folder/user"

stet add "$package" me/equated >added.txt 2>&1 || { cat added.txt; exit 1; }
grep 'stet prove deps' added.txt
stet prove deps
