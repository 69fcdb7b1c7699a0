#!/bin/sh
# Replaces 50,000 servers whose sizes were changed elsewhere. One more resource has 50,000 starting
# values that each copy from a server, so searching its properties for each source would show here.
set -eu

declare_servers() {
  awk -v image="$1" -v count=50000 'BEGIN {
    for (i = 0; i < count; i++) {
      printf "server.s%d { image = %d  port = %d  size ?= \"small\" }\n", i, image, i
    }
    print "firewall.all {"
    for (i = 0; i < count; i++) printf "port%d ?= server.s%d.port\n", i, i
    print "}"
  }' > site
}

plan() { "$PROGRAM" plan site -i inventory -f fixed > steps; }
apply() { "$PROGRAM" apply steps -i inventory -f fixed > log; }

printf 'server.image\nserver.size\n' > fixed
: > inventory
declare_servers 1
plan
apply
sed 's/"small"/"large"/' inventory > scaled
mv scaled inventory
plan
grep -q '^# No steps' steps

declare_servers 2
plan
grep -q '^# 0 to add, 1 to change in place, 50,000 to replace' steps
apply
test "$(grep -c 'size = "large"' inventory)" = 50000
plan
grep -q '^# No steps' steps
