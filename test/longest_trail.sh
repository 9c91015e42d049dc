#!/bin/sh
# Runs 2,000,001 marks and 1,000,000 cameras through the real machine code.
set -eu
folder=$(mktemp -d)
trap 'rm -rf "$folder"' EXIT
stet build checks/longest_trail.stet -o "$folder/longest"
"$folder/longest"
