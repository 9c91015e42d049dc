#!/bin/sh
# Tests run vector code a lane at a time, on one core. This runs the real machine code, with and
# without AVX-512. Before you pin a new hash, check these flights with checks/compare.stet.
set -eu
folder=$(mktemp -d)
trap 'rm -rf "$folder"' EXIT
for option in "" --no-avx512; do
  stet build checks/random_flights.stet $option -o "$folder/flights"
  hash=$("$folder/flights" 0 400)
  [ "$hash" = c344de21e6a098e5 ] || { echo "the flights have changed: $hash $option"; exit 1; }
done
