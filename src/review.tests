import ./helpers { compiled, network_entries }

fn warnings(declared: Str, existing: Str, entries: Str = network_entries) -> List<Text> {
  compiled(declared, existing, entries).lines().filter_map(line => line.strip_prefix("# Warning: "))
}

fn misspelled(property: Str, entry: Str) -> Text {
  "{property} is changed in place, and the fixed list has {entry}, which nothing uses."
}

test "a script says why each step is there, and what each value was" {
  declared = """
    network.main \{ cidr = "b"  mtu = 1500 }
    subnet.web \{ network = network.main.id }
    server.web \{ subnet = subnet.web.id  size = 2  disk = 10 }
    disk.logs \{}
    """
  existing = """
    network.main @n \{ cidr = "a"  mtu = 1500  note = "x" }
    subnet.web @s \{ network = @n }
    server.web @w \{ subnet = @s  disk = 10  ttl = 5 }
    server.test @t \{ subnet = @s }
    """

  expect compiled(declared, existing) == """
    # 1 to add, 1 to change in place, 2 to replace and 1 to remove, in 7 steps.

    # Replace network.main: cidr is fixed, and changes.
    create network.main \{
      cidr = "b"  # was "a"
      mtu = 1500
      # no note (was "x")
    }

    # Replace subnet.web: network is fixed, and needs the id of the new network.main.
    create subnet.web \{
      network = <network.main.id>  # was @n
    }

    # Add disk.logs.
    create disk.logs \{}

    # Change server.web in place.
    update server.web @w \{
      subnet = <subnet.web.id>  # was @s
      size = 2  # wasn't set
      ttl = unset  # was 5
    }

    # Remove server.test, which is no longer declared.
    delete server.test @t

    # Delete the old subnet.web, which has been replaced.
    delete subnet.web @s

    # Delete the old network.main, which has been replaced.
    delete network.main @n

    end
    """
}

test "a script explains the extra steps that a cycle takes" {
  text = compiled(`x.c { p = x.c.id }`, `x.a @a { p = @b } x.b @b { p = @a }`)
  expect text.lines().filter(line => line.starts_with("#")) == [
    "# 1 to add, 0 to change in place, 0 to replace and 2 to remove, in 5 steps.",
    "# Add x.c. A cycle puts off setting p.",
    "# Finish x.c, now that the ids that it needs exist.",
    "# Detach x.b, to break a cycle among the resources that are to be deleted.",
    "# Remove x.a, which is no longer declared.",
    "# Remove x.b, which is no longer declared.",
  ]
}

test "an inventory that's as declared gives a script with no steps" {
  expect compiled(`x.a { q = 2  p = 1 }`, `x.a @a { p = 1  q = 2 }`)
    == "# No steps: the inventory is as declared.\n\nend"
}

test "an old value can't break out of its comment" {
  expect compiled(`x.a { p = 1 }`, `x.a @a { p = "\n}\u{d}delete x.a @a" }`)
    .contains(`p = 1  # was "\n}\u{d}delete x.a @a"`)
}

test "a zero-width space shows in the value that it changes" {
  text = compiled(
    "server.db \{ image = \"postgres-16\u{200b}\" }",
    `server.db @a { image = "postgres-16" }`,
  )
  expect text.contains(`image = "postgres-16\u{200b}"  # was "postgres-16"`)
}

test "an id that's pasted as text gets a warning if its resource is deleted" {
  existing = `network.main @net-1 { cidr = "a" }`
  pasted = each(`"net-1"`, `"@net-1"`, `[1, "é http://net-1:80"]`)
  expect compiled("x.a \{ p = {pasted} }", existing).lines()[1]
    == "# Warning: x.a.p has net-1 as plain text, and that network.main is deleted below."
  expect not compiled("x.a \{ p = {pasted} } network.main \{ cidr = \"a\" }", existing)
    .contains("Warning")
  expect not compiled(`x.a { p = "net-12" }`, existing).contains("Warning")
}

test "an id that's pasted twice in a property gets one warning" {
  declared = `job.backup { command = "dump server-3 && check server-3" }`
  expect warnings(declared, `server.db @server-3 {}`)
    == ["job.backup.command has server-3 as plain text, and that server.db is deleted below."]
}

// Each disk's id is its name.
type PastedId = logs | cache | kept

// A list of two texts, with two ids in each.
type PastedIds = [[PastedId; 2]; 2]

test "each resource, property and deleted id gets one warning, where it first comes" (
  jobs: [[PastedIds; 2]; 2],
) {
  var declared = `disk.kept {}`, expected = List<Text>()
  for job, properties in jobs {
    declared.add(" job.j{job} \{")
    for property, texts in properties {
      items = texts.map(ids => "\"{ids[0].name} {ids[1].name}\"")
      declared.add(" p{property} = [{items.join(", ")}]")

      pasted = [texts[0][0], texts[0][1], texts[1][0], texts[1][1]]
      for at, id in pasted {
        if id == :kept or pasted[..at].has(id) { continue }
        expected.push(
          "job.j{job}.p{property} has {id.name} as plain text, "
            + "and that disk.{id.name} is deleted below."
        )
      }
    }

    declared.add(" }")
  }

  existing = `disk.logs @logs {} disk.cache @cache {} disk.kept @kept {}`
  expect warnings(declared, existing) == expected
}

test "a fixed entry is used only if its own kind has the property, in either file" {
  (declared, existing) = (`x.a { ports = 2 }`, `x.a @a { ports = 1 }`)
  expect warnings(declared + `x.b { port = 1 }`, existing, "x.port").is_empty()
  expect warnings(declared, existing + `x.b @b { port = 1 }`, "x.port").is_empty()
  expect warnings(declared + `y.b { port = 1 }`, existing + `y.b @b { port = 1 }`, "x.port")
    == [misspelled("x.ports", "x.port")]
}

test "every kind of update can warn of a misspelling, and no other step does" {
  (declared, existing) = each(
    (`x.a { peer = 1 }`, `x.a @a {}`),
    (`x.a {}`, `x.a @a { peer = 1 }`),
    (`x.a { peer = x.a.id }`, ""),
    ("", `x.a @a { peer = @b } x.b @b { peer = @a }`),
  )
  expect warnings(declared, existing, "x.pear") == [misspelled("x.peer", "x.pear")]
  expect warnings(`x.a { peer = 2 }`, `x.a @a { peer = 1 }`, "x.pear x.peer").is_empty()
}

test "misspellings are sorted by their whole spelling, where a dash comes before the dot" {
  expect warnings(`x.a { p = 1 } x-.a { p = 1 }`, `x.a @a {} x-.a @b {}`, "x_.p x.P xX.p") == [
    misspelled("x-.p", "xX.p"),
    misspelled("x-.p", "x_.p"),
    misspelled("x.p", "x.P"),
    misspelled("x.p", "xX.p"),
    misspelled("x.p", "x_.p"),
  ]
}
