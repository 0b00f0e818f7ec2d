#!/bin/sh
# Adds the package to a new program, which runs README.md's examples, and proves that program.
#
# Each user's `stet prove` proves the package's type claims, `proved require`s and guards again,
# without proofs/found. A proof that only just passes here can fail there, and a warm cache hides it.
set -eu

. test/importer.sh

# The only guard that's left is on the count of names, which overflows at 2^63. The calls of
# `panic` came with the register and its sorted map.
grep 'has 2 calls of `panic`, 1 unproved guard that' ../setup.txt || { cat ../setup.txt; exit 1; }

block stet 1 > src/main.stet
stet prove --fresh

for example in 1 2 3; do
  block stet $example > src/main.stet
  sh -ec "$(block sh 2)" > printed.txt
  block text $example | diff - printed.txt
done
