#!/bin/sh
# Compares the real machine code with the plain version, on large flights, with and without AVX-512.
set -eu
folder=$(mktemp -d)
trap 'rm -rf "$folder"' EXIT
for option in "" --no-avx512; do
  stet build checks/compare.stet $option -o "$folder/compare"
  "$folder/compare" 0 50
done
