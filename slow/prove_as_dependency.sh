#!/bin/sh
# Proves the package's claims in a user's program, which doesn't get proofs/found/. That takes over
# a minute with an empty cache. Run it from the package's folder.
set -eu

package=$PWD
scratch=$(mktemp -d)
trap 'rm -rf "$scratch"' EXIT

stet new "$scratch/program" tool empty
cd "$scratch/program"
stet add "$package" local/nearkeys
stet prove deps
