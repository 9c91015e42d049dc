#!/bin/sh
# Tests run vector code a lane at a time, on one core. This runs the real machine code, with and
# without AVX-512. The hash is that of the first, untuned version of the package.
set -eu
folder=$(mktemp -d)
trap 'rm -rf "$folder"' EXIT
for option in "" --no-avx512; do
  stet build demo/random_flights.stet $option -o "$folder/flights"
  hash=$("$folder/flights" 0 400)
  [ "$hash" = de4d156900655e86 ] || { echo "the flights have changed: $hash $option"; exit 1; }
done
