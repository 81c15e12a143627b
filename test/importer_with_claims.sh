#!/bin/sh
# Releases a program that relies on this package's claims, which proves them again for its own types.
set -eu

. test/importers/release.sh

sed 's|^import leash|import local/leash|' test/importers/parcels.stet | release parcels >"$scratch/printed"
test "$(cat "$scratch/printed")" = "100 parcels delivered"
