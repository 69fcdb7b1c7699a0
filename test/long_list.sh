#!/bin/sh
# Changes 50,000 servers, with a fixed list of 10,000 unused entries over 500 kinds. Each server also
# changes a property of its own, and one name has 200,000 characters, so comparing every pair, or
# spelling out every slip, would show here.
set -eu

long_name='for (n = 0; n < 100000; n++) printf "ab"'

# Every property gets the value $1. With $2 set to 1, this writes an inventory.
servers() {
  awk -v value="$1" -v has_ids="$2" 'BEGIN {
    for (i = 1; i <= 50000; i++) {
      printf "server.s%d %s { image = %d  ", i, has_ids ? "@server-" i : "", value
      if (i == 1) { '"$long_name"' } else printf "setting_%d", i
      printf " = %d }\n", value
    }
  }'
}

servers 1 1 > inventory
servers 2 0 > site
awk 'BEGIN {
  for (i = 0; i < 5000; i++) printf "kind%d.setting_%d\nserver.options_%d\n", i % 499, i, i
  printf "server.imgae\nserver.x"
  '"$long_name"'
}' > fixed

"$PROGRAM" plan site -i inventory -f fixed > steps
grep -q '^# 0 to add, 50,000 to change in place' steps
test "$(grep -c '^# Warning' steps)" = 2
grep -q '^# Warning: server.abab.* has server.xabab' steps
grep -q '^# Warning: server.image .* has server.imgae,' steps

: > empty
"$PROGRAM" plan site -i inventory -f empty > plain
grep -v '^# Warning' steps | cmp - plain
