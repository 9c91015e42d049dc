#!/bin/sh
# Goes on from test/large_flights.sh, for about ten minutes. Run it from the project's top.
set -eu
folder=$(mktemp -d)
trap 'rm -rf "$folder"' EXIT
stet build checks/compare.stet -o "$folder/compare"
"$folder/compare" 50 2000
