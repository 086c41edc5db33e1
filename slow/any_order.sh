#!/bin/sh
# Runs test/any_order.sh on ten million rows, which takes several minutes and about 15 GB in $TMPDIR.
# $PROGRAM is the built program's full path.
set -eu

script=$(realpath "$(dirname "$0")/../test/any_order.sh")
folder=$(mktemp -d)
trap 'rm -r "$folder"' EXIT
cd "$folder"
ROWS=10000000 "$script"
