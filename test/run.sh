#!/bin/sh
# Tries the built program, $PROGRAM, on a copy of the example. It runs in an empty folder.
set -eu

cp "$(dirname "$0")"/../example/* .
sources="--inventory site.inventory --fixed site.fixed"

"$PROGRAM" plan site.decl $sources > change.steps
grep -qx '# Replace server.db: image is fixed, and changes.' change.steps

"$PROGRAM" --help | grep -q usage
