import ./helpers { converge_in_turn, script_for }

const list = "network.cidr subnet.network"

// Returns the script without its fingerprint's line.
fn compiled(declared: Str, existing: Str, entries: Str = list) -> Text {
  text = script_for(declared, existing, entries)
  text.lines().filter(line => not line.starts_with("for inventory")).join("\n")
}

fn warnings(declared: Str, existing: Str, entries: Str = list) -> List<Text> {
  compiled(declared, existing, entries).lines().filter_map(line => line.strip_prefix("# Warning: "))
}

test "a script says why each step is there, and what each value was" {
  declared = """
    network.main \{ cidr = "b"  mtu = 1500 }
    subnet.web \{ network = network.main.id }
    server.web \{ subnet = subnet.web.id  size = 2  disk = 10 }
    disk.logs \{}
    """
  existing = """
    network.main @n \{ cidr = "a"  mtu = 1500  note = "x" }
    subnet.web @s \{ network = @n }
    server.web @w \{ subnet = @s  disk = 10  ttl = 5 }
    server.test @t \{ subnet = @s }
    """

  expect compiled(declared, existing) == """
    # 1 to add, 1 to change in place, 2 to replace and 1 to remove, in 7 steps.

    # Replace network.main: cidr is fixed, and changes.
    create network.main \{
      cidr = "b"  # was "a"
      mtu = 1500
      # no note (was "x")
    }

    # Replace subnet.web: network is fixed, and needs the id of the new network.main.
    create subnet.web \{
      network = <network.main.id>  # was @n
    }

    # Add disk.logs.
    create disk.logs \{}

    # Change server.web in place.
    update server.web @w \{
      subnet = <subnet.web.id>  # was @s
      size = 2  # wasn't set
      ttl = unset  # was 5
    }

    # Remove server.test, which is no longer declared.
    delete server.test @t

    # Delete the old subnet.web, which has been replaced.
    delete subnet.web @s

    # Delete the old network.main, which has been replaced.
    delete network.main @n

    end
    """
}

test "a script explains the extra steps that a cycle takes" {
  text = compiled(`x.c { p = x.c.id }`, `x.a @a { p = @b } x.b @b { p = @a }`)
  expect text.lines().filter(line => line.starts_with("#")) == [
    "# 1 to add, 0 to change in place, 0 to replace and 2 to remove, in 5 steps.",
    "# Add x.c. A cycle puts off setting p.",
    "# Finish x.c, now that the ids that it needs exist.",
    "# Detach x.b, to break a cycle among the resources that are to be deleted.",
    "# Remove x.a, which is no longer declared.",
    "# Remove x.b, which is no longer declared.",
  ]
}

test "an inventory that's as declared gives a script with no steps" {
  expect compiled(`x.a { q = 2  p = 1 }`, `x.a @a { p = 1  q = 2 }`)
    == "# No steps: the inventory is as declared.\n\nend"
}

test "an old value can't break out of its comment" {
  expect compiled(`x.a { p = 1 }`, `x.a @a { p = "\n}\u{d}delete x.a @a" }`)
    .contains(`p = 1  # was "\n}\u{d}delete x.a @a"`)
}

test "a zero-width space shows in the value that it changes" {
  text = compiled(
    "server.db \{ image = \"postgres-16\u{200b}\" }",
    `server.db @a { image = "postgres-16" }`,
  )
  expect text.contains(`image = "postgres-16\u{200b}"  # was "postgres-16"`)
}

test "an id that's pasted as text gets a warning if its resource is deleted" {
  existing = `network.main @net-1 { cidr = "a" }`
  pasted = each(`"net-1"`, `"@net-1"`, `[1, "é http://net-1:80"]`)
  expect compiled("x.a \{ p = {pasted} }", existing).lines()[1]
    == "# Warning: x.a.p has net-1 as plain text, and that network.main is deleted below."
  expect not compiled("x.a \{ p = {pasted} } network.main \{ cidr = \"a\" }", existing)
    .contains("Warning")
  expect not compiled(`x.a { p = "net-12" }`, existing).contains("Warning")
}

test "an id that's pasted twice in a property gets one warning" {
  declared = `job.backup { command = "dump server-3 && check server-3" }`
  expect warnings(declared, `server.db @server-3 {}`)
    == ["job.backup.command has server-3 as plain text, and that server.db is deleted below."]
}

// Each disk's id is its name.
type PastedId = logs | cache | kept

// A list of two texts, with two ids in each.
type PastedIds = [[PastedId; 2]; 2]

test "each resource, property and deleted id gets one warning, where it first comes" (
  jobs: [[PastedIds; 2]; 2],
) {
  var declared = `disk.kept {}`, expected = List<Text>()
  for job, properties in jobs {
    declared.add(" job.j{job} \{")
    for property, texts in properties {
      items = texts.map(ids => "\"{ids[0].name} {ids[1].name}\"")
      declared.add(" p{property} = [{items.join(", ")}]")

      pasted = [texts[0][0], texts[0][1], texts[1][0], texts[1][1]]
      for at, id in pasted {
        if id == :kept or pasted[..at].has(id) { continue }
        expected.push(
          "job.j{job}.p{property} has {id.name} as plain text, "
            + "and that disk.{id.name} is deleted below."
        )
      }
    }

    declared.add(" }")
  }

  existing = `disk.logs @logs {} disk.cache @cache {} disk.kept @kept {}`
  expect warnings(declared, existing) == expected
}

fn misspelled(property: Str, entry: Str) -> Text {
  "{property} is changed in place, and the fixed list has {entry}, which nothing uses."
}

test "a fixed entry is used only if its own kind has the property, in either file" {
  (declared, existing) = (`x.a { ports = 2 }`, `x.a @a { ports = 1 }`)
  expect warnings(declared + `x.b { port = 1 }`, existing, "x.port").is_empty()
  expect warnings(declared, existing + `x.b @b { port = 1 }`, "x.port").is_empty()
  expect warnings(declared + `y.b { port = 1 }`, existing + `y.b @b { port = 1 }`, "x.port")
    == [misspelled("x.ports", "x.port")]
}

test "every kind of update can warn of a misspelling, and no other step does" {
  (declared, existing) = each(
    (`x.a { peer = 1 }`, `x.a @a {}`),
    (`x.a {}`, `x.a @a { peer = 1 }`),
    (`x.a { peer = x.a.id }`, ""),
    ("", `x.a @a { peer = @b } x.b @b { peer = @a }`),
  )
  expect warnings(declared, existing, "x.pear") == [misspelled("x.peer", "x.pear")]
  expect warnings(`x.a { peer = 2 }`, `x.a @a { peer = 1 }`, "x.pear x.peer").is_empty()
}

test "misspellings are sorted by their whole spelling, where a dash comes before the dot" {
  expect warnings(`x.a { p = 1 } x-.a { p = 1 }`, `x.a @a {} x-.a @b {}`, "x_.p x.P xX.p") == [
    misspelled("x-.p", "xX.p"),
    misspelled("x-.p", "x_.p"),
    misspelled("x.p", "x.P"),
    misspelled("x.p", "xX.p"),
    misspelled("x.p", "x_.p"),
  ]
}

test "running out of ids is a failure, and not a bug" {
  expect compiled(`x.a {}`, "last_id {Int.max_value()}") fails runner.Rejection.out_of_ids
}

test "a rehearsal notices a script that's refused, wrong or incomplete" {
  before = inventory_file.parse("")
  steps = each(
    "delete x.b @b",
    "create x.a \{ p = 2 }",
    "",
    `create x.a {}`,
    `create x.a { p = 1  q = 1 }`,
    `create x.a { p = 1 } create x.b {}`,
  )
  printed = script.parse("for inventory {inventory_file.fingerprint(before)} {steps} end")
  expect not rehearse(printed, declarations.parse(`x.a { p = 1 }`).layout, before, fixed.parse(""))
}

test "reading back notices a script that's unreadable, or isn't the plan" {
  plan = Plan(declarations.parse(`x.a { p = 1 }`), inventory_file.parse(""), fixed.parse(""))
  expect read_back(`for inventory 0 create x.a { p = 1 } end`, plan) is not none

  steps = each("create", "", `create x.a { p = "1" }`, `create x.a { p = 1 } delete x.a @a`)
  expect read_back("for inventory 0 {steps} end", plan) is none
}

test "reading back notices a rename that's wrong, missing or out of place" {
  declared = declarations.parse(`x.b was x.a {} x.c {}`)
  plan = Plan(declared, inventory_file.parse(`x.a @a {}`), fixed.parse(""))
  expect read_back(`for inventory 0 rename x.a @a to x.b create x.c {} end`, plan) is not none

  steps = each(
    `rename x.a @a to x.d create x.c {}`,
    `create x.c {}`,
    `create x.c {} rename x.a @a to x.b`,
  )
  expect read_back("for inventory 0 {steps} end", plan) is none
}

test "a resource that's referred to by a property, and not by its id, outlasts its referrer" {
  site = `network.main { cidr = "a" } subnet.web { network = network.main.cidr }`
  next = each("", site.replace(`"a"`, `"b"`))
  expect converge_in_turn([site, next], list).log.last_items(2)
    == ["deleted subnet.web @subnet-2", "deleted network.main @network-1"]
}

const sources = `x.a { p = 1 } x.b { p = 2 }`
const copier = `y.c { image = 1  p = [x.a.p, x.b.p] }`

fn with_copies(ids: Str) -> Text {
  `x.a @a { p = 1 } x.b @b { p = 2 }` + "y.c @c \{ image = 1  p = [1, 2]  copies_from = {ids} }"
}

fn copies_lines(declared: Str, ids: Str) -> List<Text> {
  compiled(declared, with_copies(ids), "x.image y.image")
    .lines()
    .filter_map(line => line.strip_prefix("  copies_from = "))
}

test "the order in copies_from isn't a change" {
  expect compiled(sources + copier, with_copies("[@b, @a]")).starts_with("# No steps")
  expect copies_lines(sources + copier.replace("1", "1  size = 2"), "[@b, @a]").is_empty()
  expect copies_lines(sources + copier.replace("1", "2"), "[@b, @a]") == ["[@a, @b]"]
}

test "any other difference in copies_from is a change" {
  ids = each("[@b]", "[@b, @b]", "[@b, @a, @b]", "[@b, @c]", `[@b, "a"]`, `[@b, "-${@a}"]`, "@b")
  expect copies_lines(sources + copier, ids) == ["[@a, @b]  # was {ids}"]
}

test "a step that sets copies_from sorts it, and shows the order that it had" {
  expect copies_lines(sources.replace("1", "1  image = 2") + copier, "[@b, @a]")
    == ["[<x.a.id>, @b]  # was [@b, @a]"]
}

test "the order of any other list is a change" {
  expect compiled(`x.a {} x.b { p = [x.a.id, x.b.id] }`, `x.a @a {} x.b @b { p = [@b, @a] }`)
    .contains("p = [@a, @b]  # was [@b, @a]")
}

test "a rename that makes copies_from sort differently is the only step" {
  declared = `x.z was x.a { p = 1 } x.b { p = 2 }` + copier.replace("x.a", "x.z")
  expect compiled(declared, with_copies("[@a, @b]")) == """
    # 1 to rename, 0 to add, 0 to change in place, 0 to replace and 0 to remove, in 1 step.

    # Rename x.a to x.z.
    rename x.a @a to x.z

    end
    """
}

test "after the renames, a script is as if the inventory had the new names" {
  declared = """
    network.z was network.a \{ cidr = "b" }
    subnet.z was subnet.a \{ network = network.z.id }
    subnet.m \{ network = network.z.id  note = "n" }
    """
  existing = `network.~ @n { cidr = "a" } subnet.~ @s { network = @n } subnet.m @m { network = @n }`
  renaming = compiled(declared, existing.replace("~", "a")).lines()
  plain = compiled(declared, existing.replace("~", "z")).lines()
  expect renaming[1]
    == "# Warning: subnet.m.note has n as plain text, and that network.z is deleted below."
  expect renaming[4] == "rename network.a @n to network.z"
  expect renaming[8..] == plain[2..]
}

// Returns the rename that a plan is refused for.
fn refused_rename(declared: Str, existing: Str) -> Text? {
  _ = compiled(declared, existing, "x.image x-.image") catch renames.AlsoReplaced(problem) {
    return "{problem.rename.from} {problem.rename.id} to {problem.rename.to}"
  }

  none
}

test "a rename from a name that's declared again is refused, whatever forces the replacement" {
  (now, was) = each(
    ("image = 2", "image = 1"),
    ("", "image = 1"),
    ("image ?= 1", ""),
    ("image = x.c.id", "image = @c"),
    ("image ?= 1", "image = @c"),
  )
  declared = "x.b was x.a \{ {now} } x.c \{ image = 2 }"
  existing = "x.a @a \{ {was} } x.c @c \{ image = 1 }"
  expect refused_rename(declared + `x.a {}`, existing) == "x.a @a to x.b"
  expect refused_rename(declared, existing) is none
}

test "only the name that's renamed from counts, and only that resource's replacement" {
  declared = `x.b was x.a, x.old { image = 2  size = 2 } x.a { image = 3 } x.c { image = 2 }`
  existing = each(
    `x.old @o { image = 1 } x.a @a { image = 1 }`,
    `x.b @b { image = 1 } x.a @a { image = 1 }`,
    `x.a @a { image = 2  size = 1 } x.c @c { image = 1 }`,
  )
  expect refused_rename(declared, existing) is none
}

test "of several such renames, the refusal names the first by its whole new name" {
  declared = `x.a was x.1 {} x-.d was x-.2 {} x-.c was x-.3 {} x-.b was x-.4 {}`
    + `x.1 {} x-.2 {} x-.3 {} x-.4 {}`
  existing = `x.1 @1 { image = 1 } x-.2 @2 { image = 1 } x-.3 @3 { image = 1 } x-.4 @4 {}`
  expect refused_rename(declared, existing) == "x-.3 @3 to x-.c"
}
