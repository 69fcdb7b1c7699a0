#!/bin/sh
# Tries the built program, $PROGRAM, on a copy of the example. It runs in an empty folder.
set -eu

cp "$(dirname "$0")"/../example/* .
sources="--inventory site.inventory --fixed site.fixed"

"$PROGRAM" plan site.decl $sources > change.steps
grep -qx '# Replace server.db: image is fixed, and changes.' change.steps

"$PROGRAM" apply change.steps $sources | grep -qx 'Applied 3 steps.'
"$PROGRAM" plan site.decl $sources | grep -q '^# No steps'

# Take everything down through a pipe, with the inventory behind a link.
mkdir kept
mv site.inventory kept/
ln -s kept/site.inventory site.inventory
: > nothing.decl
"$PROGRAM" plan nothing.decl $sources | "$PROGRAM" apply - $sources | grep -qx 'Applied 5 steps.'
test "$(cat kept/site.inventory)" = 'last_id 6'

"$PROGRAM" --help | grep -q usage
