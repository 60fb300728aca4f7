#!/bin/sh
# Runs test/large.stet at twice the gate's size, which puts 550 categories in 150,475 pairs.
set -eu

cd "$(dirname "$0")/.."
stet build test/large.stet -o tmp/large
tmp/large 2
