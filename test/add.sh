#!/bin/sh
# Adds the package to a new program, and expects no warning of a panic, a guard or an endless loop.
# Adding doesn't run the prover, so even a `while` that's proved to end would bring one back.
set -eu

package=$PWD
folder=$(mktemp -d)
trap 'rm -rf "$folder"' EXIT

cd "$folder"
stet new user tool empty > /dev/null
cd user
report=$(stet add "$package" local/traffic 2>&1)
echo "$report"
! echo "$report" | grep -Eq 'panic|guard|terminate'
