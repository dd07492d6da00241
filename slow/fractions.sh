#!/bin/sh
# Releases the pairs of fractions that test/fractions.sh leaves out. Run this from the package's
# folder.
exec test/fractions.sh list map
