const sample = """
  for inventory 0123abcd

  create network.main \{}

  update server.web @server-2 \{
    networks = [<network.main.id>, @net-9]
    label = "in $\{<network.main.id>}"
    ttl = unset
    unset = "unset"
  }

  update network.main <network.main.id> \{
    mtu = 1500
  }

  delete network.main @network-1

  end

  """

test "a script is printed as it was read" {
  expect parse(sample).steps.size == 4
  expect parse(sample).text(_ => Remarks {}) == sample
}

test "remarks are printed as comments, and don't change the steps" {
  beside: Map<Text, Text> = Map.of_pairs([("mtu", "was 9000")])
  text = parse(sample).text(at => Remarks { above: "Step {at}.", beside })
  expect text.contains("# Step 0.\ncreate network.main \{\n  # no mtu (was 9000)\n}\n")
  expect text.contains("  mtu = 1500  # was 9000\n")
  expect parse(text) == parse(sample)
}

test "a rename has a real id and a new name, which may look like keywords" {
  text = "for inventory 0\n\nrename to.to @to to to.end\n\nend\n"
  expect parse(text).text(_ => Remarks {}) == text

  step = each("x.a <x.a.id> to x.b", "x.a to x.b", "x.a @a x.b", "x.a @a to", "x.a @a to x.b \{}")
  expect parse("for inventory 0 rename {step} end") fails scan.ParseError { .. }
}

test "a script that's cut short anywhere is refused" {
  for size in 0..sample.trim_end().size {
    expect parse(sample[..size]) fails scan.ParseError { .. }
  }
}

test "a second script after the end is refused" {
  expect parse(sample + sample) fails scan.ParseError { line: 19, .. }
}

test "a script can't have a starting value" {
  text = "for inventory 0 {each("create x.a", "update x.a @a")} \{\np ?= 1 } end"
  expect parse(text) fails scan.ParseError { line: 2, column: 3, .. }
}
