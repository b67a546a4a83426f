#!/bin/sh
# Runs the quick checks of slow/'s programs. They compare times, so they need an optimized build,
# which a .stet script in this folder doesn't get.
set -eu

folder=$(mktemp -d)
trap 'rm -rf "$folder"' EXIT

for name in weights limits; do
  stet build "slow/$name.stet" -o "$folder/$name" > /dev/null
  "$folder/$name" quick
done
