#!/bin/sh
# Renames 50,000 servers, in a way that reverses their order in one resource's copies_from. Searching
# the inventory for each name, or that list for each id, would show here.
set -eu

# With $1 set to 1, this writes the new names.
declare_servers() {
  awk -v is_renamed="$1" -v count=50000 '
    function name(i) { return is_renamed ? "server.t" (2 * count - i) : "server.s" (count + i) }
    BEGIN {
      for (i = 0; i < count; i++) {
        printf "%s %s { port = %d }\n", name(i), is_renamed ? "was server.s" (count + i) : "", i
      }
      printf "firewall.all { ports = ["
      for (i = 0; i < count; i++) printf "%s.port, ", name(i)
      print "] }"
    }' > site
}

# Prints the inventory's ids and properties, without the servers' names.
contents() { sed 's/^server\.[st][0-9]* //' inventory | sort; }

: > fixed
: > inventory
declare_servers 0
"$PROGRAM" plan site -i inventory -f fixed | "$PROGRAM" apply - -i inventory -f fixed > log
contents > before

declare_servers 1
"$PROGRAM" plan site -i inventory -f fixed > steps
grep -q '^# 50,000 to rename, 0 to add, 0 to change in place, .* in 50,000 steps' steps
"$PROGRAM" apply steps -i inventory -f fixed > log
contents | cmp - before
"$PROGRAM" plan site -i inventory -f fixed | grep -q '^# No steps'

# One declaration finds them all, and the refusal leaves none out.
awk 'BEGIN { printf "server.x was server.y" } /^server/ { printf ", %s", $1 } END { print " {}" }' \
  inventory > site
status=0
"$PROGRAM" plan site -i inventory -f fixed > steps 2> error || status=$?
test "$status" = 1
test ! -s steps
test "$(grep -o 'server\.t[0-9]*' error | wc -l)" -eq 50000
