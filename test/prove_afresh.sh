#!/bin/sh
# Checks that every proof can be found from the source alone, and with plenty to spare.
#
# A program that adds the package doesn't get proofs/found/, and has to search again. The search
# goes differently there, so a proof that only just passes here may not be found. If this names a
# function, give its proof a step or a lemma. `--thorough` would only hide the problem.

set -eu
. tests/newcomer.sh

mkdir -p "$scratch/source/proofs"
cp ./*.stet "$scratch/source"
cp proofs/*.stet "$scratch/source/proofs"
cd "$scratch/source"
run stet prove -v --time-limit none
if grep 'The longest searches' "$log"; then
  echo "FAILED: those proofs took too long a search"
  exit 1
fi
