#!/bin/sh
# Builds, replaces and removes 30,000 servers. They form one chain of fixed references, one chain of
# copies and one ring, so deep recursion or quadratic work would show here.
set -eu

declare_servers() {
  awk -v cidr="$1" -v count=30000 'BEGIN {
    printf "network.main { cidr = \"%s\" }\n", cidr
    print "server.s0 { parent = network.main.id  label = \"x\"  peer = server.s1.id }"
    for (i = 1; i < count; i++) {
      printf "server.s%d { parent = server.s%d.id  label = server.s%d.label", i, i - 1, i - 1
      printf "  peer = server.s%d.id }\n", (i + 1) % count
    }
    printf "dns.all { targets = ["
    for (i = 0; i < count; i++) printf "server.s%d.id, ", i
    print "] }"
  }' > site
}

# Checks how the plan's summary begins, applies the plan, and checks that nothing is left to do.
converge() {
  "$PROGRAM" plan site -i inventory -f fixed > steps
  head -n 1 steps | grep -qF "# $1" || { head -n 1 steps; exit 1; }
  "$PROGRAM" apply steps -i inventory -f fixed > log
  "$PROGRAM" plan site -i inventory -f fixed | grep -q '^# No steps'
}

printf 'network.cidr\nserver.parent\n' > fixed
: > inventory

declare_servers 10.0.0.0/8
converge '30,002 to add, 0 to change in place, 0 to replace and 0 to remove'

declare_servers 172.16.0.0/12
converge '0 to add, 1 to change in place, 30,001 to replace and 0 to remove'

: > site
converge '0 to add, 0 to change in place, 0 to replace and 30,002 to remove'
