import ./declarations

const stack = """
  network.main \{ cidr = "10.0.0.0/16"  label = "main" }
  subnet.web \{ network = network.main.id }
  server.web \{ subnet = subnet.web.id  size = 1 }
  server.copy \{ hostname = "$\{network.main.label}-1" }
  dns.www \{ target = server.web.id }
  record.spf \{ zone = dns.www.id }
  """

fn reasons(before: Str, after: Str) -> List<Text> {
  list =
    fixed.parse("network.cidr subnet.network server.subnet server.hostname record.zone x.p x.q")
  (wanted, current) = (declarations.parse(after).layout, declarations.parse(before).layout)
  find(wanted, current, list).map((address, reason) => {
    match reason.cause {
      :changes => "{address}: {reason.property}"
      :needs_new_id(target) => "{address}: {reason.property} needs {target}"
    }
  })
}

test "a replacement spreads through fixed properties, and stops at one that can be updated" {
  expect reasons(stack, stack.replace("10.0.", "10.1.")) == [
    "network.main: cidr",
    "subnet.web: network needs network.main",
    "server.web: subnet needs subnet.web",
  ]
}

test "a change that can be made in place only replaces what copies it into a fixed property" {
  expect reasons(stack, stack.replace("size = 1", "size = 2")).is_empty()
  expect reasons(stack, stack.replace(`"main"`, `"core"`)) == ["server.copy: hostname"]
}

test "adding or removing a fixed property is a change" {
  expect reasons(`x.a {}`, `x.a { p = 1 }`) == ["x.a: p"]
  expect reasons(`x.a { p = 1 }`, `x.a {}`) == ["x.a: p"]
}

test "resources that are tied in a ring are left alone until one has a reason" {
  ring = `x.a { p = x.b.id  q = 1 } x.b { p = x.a.id }`
  expect reasons(ring, ring).is_empty()
  expect reasons(ring, ring.replace("1", "2")) == ["x.a: q", "x.b: p needs x.a"]
}
