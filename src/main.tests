// These tests run the real main on a simulated machine.
import server/scenarios {
  CommandResult, check_all_or_nothing, check_concurrent, read_file, run_command, start_command,
  write_file,
}

const site: [u8] = embed "../example/site.decl"
const existing: [u8] = embed "../example/site.inventory"
const fixed_list: [u8] = embed "../example/site.fixed"

const plan_site = "plan site -i inventory -f fixed"
const apply_input = "apply - -i inventory -f fixed"
const apply_steps = "apply steps -i inventory -f fixed"

fn with_files(declared: [u8], inventory: [u8], list: [u8], scene: fn()) {
  scenarios.run(main, autostart: false, () => {
    write_file("site", declared)
    write_file("inventory", inventory)
    write_file("fixed", list)
    scene()
  })
}

fn with_example(scene: fn()) { with_files(site, existing, fixed_list, scene) }

fn with_planned_steps(scene: fn()) {
  with_example(() => {
    write_file("steps", run_command(plan_site).stdout)
    scene()
  })
}

fn printed(lines: Str) -> CommandResult { CommandResult { stdout: "{lines}\n" } }

fn failed(exit_code: u8, message: Str) -> CommandResult {
  CommandResult { exit_code, stderr: "stepwise: {message}\n" }
}

// Checks all that's printed by planning, applying and planning again. `fingerprint` is that of the
// inventory afterward.
fn check_converges(steps: Str, log: Str, fingerprint: Str) {
  expect run_command(plan_site) == printed(steps)
  expect run_command(apply_input, input: steps) == printed(log)
  expect run_command(plan_site)
    == printed("# No steps: the inventory is as declared.\nfor inventory {fingerprint}\n\nend")
}

test "plan prints a script, and leaves the inventory alone" with scenarios {
  with_example(() => {
    result = run_command(plan_site)
    expect result.exit_code == 0 and result.stderr == ""
    expect result.stdout.lines().filter(line => line.contains(" server.") and line[0] != '#')
      == ["create server.db \{", "update server.web @server-4 \{", "delete server.db @server-3"]
    expect read_file("inventory") == existing.utf8()
  })
}

test "a mistake names its file, line and column" with scenarios {
  with_example(() => {
    write_file("bad", "\nx.a \{ p = x.b.id }")
    expect run_command("plan bad -i inventory -f fixed")
      == failed(1, "bad:2:11: x.b isn't declared")
    expect run_command("plan site -i bad -f fixed")
      == failed(1, "bad:2:5: expected an id, as in @server-1")
    expect run_command("plan site -i inventory -f bad")
      == failed(1, "bad:2:5: expected a kind and a property, as in server.image")
    write_file("bad", [u8(0xff)])
    expect run_command("plan bad -i inventory -f fixed") == failed(1, "bad: not UTF-8 text")
  })
}

test "0644 isn't planned as 644" with scenarios {
  declared = """
    server.web-01 \{
      spares = 0
      umask = "022"
      mode = 0644
    }
    """

  with_files(declared, "", fixed_list, () => {
    expect run_command(plan_site)
      == failed(1, "site:4:10: a number can't have a leading zero: quote it, or drop the zero")
  })
}

test "a fixed list whose lines end in CR isn't taken for one long comment" with scenarios {
  with_example(() => {
    write_file("fixed", fixed_list.replace("\n", "\r"))
    expect run_command(plan_site)
      == failed(1, `fixed:1:49: the character \u{d} is only allowed as an escape in a text`)
  })
}

test "a change that no order of steps can make is refused" with scenarios {
  with_example(() => {
    write_file("site", `server.a { subnet = subnet.b.id } subnet.b { network = server.a.id }`)
    expect run_command(plan_site) == failed(
      1,
      "none of these can be created first, since each holds the next one's id in a fixed property: "
        + "server.a -> subnet.b -> server.a",
    )
  })
}

test "a ring that can't be taken down is named" with scenarios {
  with_example(() => {
    write_file("inventory", `server.a @a { subnet = @b } subnet.b @b { network = @a }`)
    expect run_command(plan_site) == failed(
      1,
      "none of these can be deleted first, since each holds the next one's id in a fixed property: "
        + "subnet.b -> server.a -> subnet.b",
    )
  })
}

test "a missing inventory isn't taken for an empty one" with scenarios {
  with_example(() => {
    expect run_command("plan site -i typo -f fixed") == failed(2, "typo: no such file or folder")
    expect run_command("plan site -i inventory").exit_code == 2
  })
}

test "a script that can't be printed is reported" with scenarios {
  with_example(() => {
    process = start_command(plan_site)
    process.close_output()
    expect process.wait_for_exit(1m) == 3
  })
}

test "a misspelled fixed entry gets a warning, and the plan is otherwise the same" with scenarios {
  steps = """
    # 0 to add, 1 to change in place, 0 to replace and 0 to remove, in 1 step.
    # Warning: server.image is changed in place, and the fixed list has server.imgae, which nothing uses.
    for inventory 22216fb1f6d0f89b910392eb1d083c51

    # Change server.db in place.
    update server.db @server-3 \{
      image = "postgres-17"  # was "postgres-16"
    }

    end
    """

  with_files(site, existing, fixed_list.replace("server.image", "server.imgae"), () => {
    expect run_command(plan_site) == printed(steps)

    write_file("fixed", fixed_list.replace("server.image", ""))
    expect run_command(plan_site)
      == printed(steps.lines().filter(line => not line.starts_with("# Warning")).join("\n"))
  })
}

test "each misspelling gets one line, however many resources change" with scenarios {
  declared = """
    server.a \{ image = "v2" }
    server.b \{ image = "v2" }
    """
  inventory = """
    last_id 2

    server.a @server-1 \{
      image = "v1"
      zone = "east"
    }

    server.b @server-2 \{
      image = "v1"
    }
    """
  list = """
    sever.zone
    server.images
    Server.image
    """
  steps = """
    # 0 to add, 2 to change in place, 0 to replace and 0 to remove, in 2 steps.
    # Warning: server.image is changed in place, and the fixed list has Server.image, which nothing uses.
    # Warning: server.image is changed in place, and the fixed list has server.images, which nothing uses.
    # Warning: server.zone is changed in place, and the fixed list has sever.zone, which nothing uses.
    for inventory 2b4b6b058f955191e17826fb35583c82

    # Change server.a in place.
    update server.a @server-1 \{
      image = "v2"  # was "v1"
      zone = unset  # was "east"
    }

    # Change server.b in place.
    update server.b @server-2 \{
      image = "v2"  # was "v1"
    }

    end
    """

  with_files(declared, inventory, list, () => { expect run_command(plan_site) == printed(steps) })
}

test "an entry that's used, or isn't one slip from a change, gets no warning" with scenarios {
  declared = """
    server.a \{
      image = "v2"
      ports = [80, 443]
      size = "small"
    }
    """
  inventory = """
    last_id 2

    server.a @server-1 \{
      image = "v1"
      ports = [80]
      size = "small"
    }

    server.old @server-2 \{
      port = 22
    }
    """
  list = """
    server.port  # the inventory uses it
    server.imgea  # two slips from image
    server.sise  # size does not change
    server.zone
    """
  steps = """
    # 0 to add, 1 to change in place, 0 to replace and 1 to remove, in 2 steps.
    for inventory d0c9bb90ae1337c441332e4cb4f67ea8

    # Change server.a in place.
    update server.a @server-1 \{
      image = "v2"  # was "v1"
      ports = [80, 443]  # was [80]
    }

    # Remove server.old, which is no longer declared.
    delete server.old @server-2

    end
    """

  with_files(declared, inventory, list, () => { expect run_command(plan_site) == printed(steps) })
}

test "warnings about pasted ids come before those about misspellings" with scenarios {
  declared = """
    job.backup \{
      command = "dump server-3 && check server-3"
      host = "server-3.internal"
      hour = 3
    }
    """
  inventory = """
    last_id 3

    job.backup @job-1 \{
      command = "dump server-3 && check server-3"
      host = "server-3.internal"
      hour = 2
    }

    server.db @server-3 \{}
    """
  list = "job.huor"
  steps = """
    # 0 to add, 1 to change in place, 0 to replace and 1 to remove, in 2 steps.
    # Warning: job.backup.command has server-3 as plain text, and that server.db is deleted below.
    # Warning: job.backup.host has server-3 as plain text, and that server.db is deleted below.
    # Warning: job.hour is changed in place, and the fixed list has job.huor, which nothing uses.
    for inventory e3a8b9b9718d113a2b62439b06e350b8

    # Change job.backup in place.
    update job.backup @job-1 \{
      hour = 3  # was 2
    }

    # Remove server.db, which is no longer declared.
    delete server.db @server-3

    end
    """

  with_files(declared, inventory, list, () => { expect run_command(plan_site) == printed(steps) })
}

test "invisible characters show in a script, which applies and leaves nothing to do"
    with scenarios {
  declared = """
    server.db \{
      image = "postgres-16\u{200b}"
      label = "café one"
    }
    """
  inventory = """
    last_id 1

    server.db @server-1 \{
      image = "postgres-16"
      label = "café\u{a0}one"
    }
    """
  list = "server.image"
  steps = """
    # 0 to add, 0 to change in place, 1 to replace and 0 to remove, in 2 steps.
    for inventory 1b477cd41b3a3b5076169615dec8efce

    # Replace server.db: image is fixed, and changes.
    create server.db \{
      image = "postgres-16\\u\{200b}"  # was "postgres-16"
      label = "café one"  # was "café\\u\{a0}one"
    }

    # Delete the old server.db, which has been replaced.
    delete server.db @server-1

    end
    """
  log = """
    created server.db @server-2
    deleted server.db @server-1
    Applied 2 steps.
    """

  with_files(declared, inventory, list, () => {
    check_converges(steps, log, "de00b3a58d2818b535a32d0479b5fbab")
  })
}

test "renaming takes one step for each resource, and leaves nothing to do" with scenarios {
  declared = """
    network.prod was network.main, network.default \{
      cidr = "10.0.0.0/16"
    }

    subnet.apps \{
      network = network.prod.id
    }

    server.postgres was server.db \{
      subnet = subnet.apps.id
      port = 5432
    }

    server.mail \{
      port = 25
    }

    firewall.inner \{
      ports = [server.postgres.port, server.mail.port]
    }
    """
  inventory = """
    last_id 5

    firewall.inner @firewall-5 \{
      copies_from = [@server-3, @server-4]
      ports = [5432, 25]
    }

    network.main @network-1 \{
      cidr = "10.0.0.0/16"
    }

    server.db @server-3 \{
      port = 5432
      subnet = @subnet-2
    }

    server.mail @server-4 \{
      port = 25
    }

    subnet.apps @subnet-2 \{
      network = @network-1
    }
    """
  steps = """
    # 2 to rename, 0 to add, 0 to change in place, 0 to replace and 0 to remove, in 2 steps.
    for inventory 057cc06b42ff0aef18d5d54e7a962718

    # Rename network.main to network.prod.
    rename network.main @network-1 to network.prod

    # Rename server.db to server.postgres.
    rename server.db @server-3 to server.postgres

    end
    """
  log = """
    renamed network.main @network-1 to network.prod
    renamed server.db @server-3 to server.postgres
    Applied 2 steps.
    """

  with_files(declared, inventory, fixed_list, () => {
    check_converges(steps, log, "079da4c240f65bc7f92286c820fd9f67")
  })
}

test "a renamed resource may also be changed or replaced" with scenarios {
  declared = """
    server.postgres was server.pg, server.db \{
      image = "postgres-17"
    }

    server.app was server.web \{
      database = server.postgres.id
    }

    server.cache was server.redis \{
      image = "redis-7"
    }
    """
  inventory = """
    last_id 2

    server.db @server-1 \{
      image = "postgres-16"
    }

    server.web @server-2 \{
      database = @server-1
    }
    """
  steps = """
    # 2 to rename, 1 to add, 1 to change in place, 1 to replace and 0 to remove, in 6 steps.
    for inventory e8e5bc2346453f70fe09553117550a06

    # Rename server.web to server.app.
    rename server.web @server-2 to server.app

    # Rename server.db to server.postgres.
    rename server.db @server-1 to server.postgres

    # Replace server.postgres: image is fixed, and changes.
    create server.postgres \{
      image = "postgres-17"  # was "postgres-16"
    }

    # Add server.cache.
    create server.cache \{
      image = "redis-7"
    }

    # Change server.app in place.
    update server.app @server-2 \{
      database = <server.postgres.id>  # was @server-1
    }

    # Delete the old server.postgres, which has been replaced.
    delete server.postgres @server-1

    end
    """

  with_files(declared, inventory, fixed_list, () => {
    expect run_command(plan_site) == printed(steps)
  })
}

test "a former name may be declared again, as another resource" with scenarios {
  declared = """
    server.archive was server.db \{
      image = "postgres-16"
    }

    server.db \{
      image = "postgres-17"
    }

    job.backup \{
      source = server.archive.id
    }

    server.web \{
      database = server.db.id
    }
    """
  inventory = """
    last_id 3

    job.backup @job-3 \{
      source = @server-1
    }

    server.db @server-1 \{
      image = "postgres-16"
    }

    server.web @server-2 \{
      database = @server-1
    }
    """
  steps = """
    # 1 to rename, 1 to add, 1 to change in place, 0 to replace and 0 to remove, in 3 steps.
    for inventory 3a2a68588b8bf808ef3158d990260598

    # Rename server.db to server.archive.
    rename server.db @server-1 to server.archive

    # Add server.db.
    create server.db \{
      image = "postgres-17"
    }

    # Change server.web in place.
    update server.web @server-2 \{
      database = <server.db.id>  # was @server-1
    }

    end
    """

  with_files(declared, inventory, fixed_list, () => {
    expect run_command(plan_site) == printed(steps)
  })
}

test "an old `was` doesn't destroy the resource that has the former name now" with scenarios {
  declared = """
    server.archive was server.db \{ image = "postgres-16" }
    server.db \{ image = "postgres-17" }
    """
  inventory = `last_id 2  server.db @server-2 { image = "postgres-17" }`

  with_files(declared, inventory, fixed_list, () => {
    expect run_command(plan_site) == failed(
      1,
      "server.db @server-2 would be renamed to server.archive and then replaced, though server.db "
        + "is declared again: drop the former name, or rename it in a plan of its own",
    )
  })
}

const two_servers = `last_id 2  server.db @server-1 {}  server.postgres @server-2 {}`

test "a plan is refused if a declaration finds several resources" with scenarios {
  with_files(`server.postgres was server.db {}`, two_servers, fixed_list, () => {
    expect run_command(plan_site) == failed(
      1,
      "server.postgres could be any of these, which are all in the inventory: server.db, server.postgres",
    )
  })
}

test "a rename to a name that's taken is refused, though a later step would free it"
    with scenarios {
  steps = """
    for inventory 6342e94dc9c44ef7ef384bf2a395a612

    rename server.db @server-1 to server.old
    rename server.postgres @server-2 to server.old
    delete server.old @server-1

    end
    """

  with_files("", two_servers, fixed_list, () => {
    expect run_command(apply_input, input: steps) == failed(
      1,
      "nothing was applied: step 2, rename server.postgres @server-2 to server.old: "
        + "@server-1 has that name already",
    )
    expect read_file("inventory") == two_servers
  })
}

test "a former name of another kind is a mistake" with scenarios {
  with_files(
    `database.main was server.db {}`,
    `last_id 1  server.db @server-1 {}`,
    fixed_list,
    () => {
      expect run_command(plan_site)
        == failed(1, "site:1:19: server.db isn't of the same kind as database.main")
    },
  )
}

test "values that differ from their starting values cause no step" with scenarios {
  declared = """
    server.blue \{ image = "debian-12"  size ?= "small" }
    server.green \{ image ?= "debian-13" }
    dns.www \{ target ?= server.blue.id }
    """
  inventory = """
    last_id 3
    dns.www @dns-3 \{ target = @server-2 }
    server.blue @server-1 \{ image = "debian-12"  size = "large" }
    server.green @server-2 \{ image = "debian-12" }
    """
  steps = """
    # No steps: the inventory is as declared.
    for inventory c0fb2a9b5f8bd9a8fa47e2dc84950cc4

    end
    """

  with_files(declared, inventory, fixed_list, () => {
    expect run_command(plan_site) == printed(steps)
  })
}

test "a new resource, or one that lacks the property, gets the starting value" with scenarios {
  declared = """
    server.web \{ port = 8080  size ?= "small"  workers ?= 2 }
    server.cache \{ size ?= "tiny" }
    dns.cache \{ target ?= server.cache.id }
    """
  inventory = `last_id 1  server.web @server-1 { port = 80  size = "large" }`
  steps = """
    # 2 to add, 1 to change in place, 0 to replace and 0 to remove, in 3 steps.
    for inventory e85218c6293602b383080e48a933a406

    # Add server.cache.
    create server.cache \{
      size = "tiny"
    }

    # Add dns.cache.
    create dns.cache \{
      target = <server.cache.id>
    }

    # Change server.web in place.
    update server.web @server-1 \{
      port = 8080  # was 80
      workers = 2  # wasn't set
    }

    end
    """

  with_files(declared, inventory, fixed_list, () => {
    expect run_command(plan_site) == printed(steps)
  })
}

test "a large server that's renamed and replaced doesn't come back small" with scenarios {
  declared = `server.app was server.web { image = "debian-13"  size ?= "small" }`
  inventory = `last_id 1  server.web @server-1 { image = "debian-12"  size = "large" }`
  steps = """
    # 1 to rename, 0 to add, 0 to change in place, 1 to replace and 0 to remove, in 3 steps.
    for inventory 234762cd0fb932156914d6f23c0e4287

    # Rename server.web to server.app.
    rename server.web @server-1 to server.app

    # Replace server.app: image is fixed, and changes.
    create server.app \{
      image = "debian-13"  # was "debian-12"
      size = "large"
    }

    # Delete the old server.app, which has been replaced.
    delete server.app @server-1

    end
    """
  log = """
    renamed server.web @server-1 to server.app
    created server.app @server-2
    deleted server.app @server-1
    Applied 3 steps.
    """

  with_files(declared, inventory, fixed_list, () => {
    check_converges(steps, log, "5c5b459c5131d9ba00262f515a568663")
  })
}

test "copying a property that has a starting value is a mistake" with scenarios {
  declared = """
    server.web \{
      size ?= "small"
    }

    server.spare \{
      size = server.web.size
    }
    """

  with_files(declared, "", fixed_list, () => {
    expect run_command(plan_site)
      == failed(1, "site:6:10: server.web.size can't be copied: it has only a starting value")
  })
}

test "an inventory can't have a starting value" with scenarios {
  inventory = "last_id 1\n\nserver.web @server-1 \{\n  size ?= \"large\"\n}\n"
  with_files(`server.web { size ?= "small" }`, inventory, fixed_list, () => {
    expect run_command(plan_site) == failed(1, "inventory:4:8: expected `=`")
  })
}

test "a plan is refused if a value that stands refers to a resource that's removed" with scenarios {
  (blue, inventory) = each(
    ("", `server.blue @blue {}  server.green @green {}  dns.www @www { target = @green }`),
    (`image = "v1"`, pointed_at_green),
  )
  declared = "server.blue \{ {blue} }  dns.www \{ target ?= server.blue.id }"
  with_files(declared, inventory, fixed_list, () => {
    expect run_command(plan_site) == failed(
      1,
      "server.green is no longer declared, but can't be deleted: dns.www.target refers to it in "
        + "the inventory, and that value stands because of ?=",
    )
  })
}

test "a copy is recorded beside its source's id, unless both are set with =" with scenarios {
  declared = """
    server.a \{ port = 80 }
    server.b \{ port ?= server.a.port  peer = server.a.id }
    server.c \{ port = server.a.port  peer ?= server.a.id }
    server.d \{ port = server.a.port  peer = server.a.id }
    """
  steps = """
    # 4 to add, 0 to change in place, 0 to replace and 0 to remove, in 4 steps.
    for inventory 242a272801b2e32376c0dade15398f36

    # Add server.a.
    create server.a \{
      port = 80
    }

    # Add server.b.
    create server.b \{
      port = 80
      peer = <server.a.id>
      copies_from = [<server.a.id>]
    }

    # Add server.c.
    create server.c \{
      port = 80
      peer = <server.a.id>
      copies_from = [<server.a.id>]
    }

    # Add server.d.
    create server.d \{
      port = 80
      peer = <server.a.id>
    }

    end
    """
  log = """
    created server.a @server-1
    created server.b @server-2
    created server.c @server-3
    created server.d @server-4
    Applied 4 steps.
    """

  with_files(declared, "", fixed_list, () => {
    check_converges(steps, log, "32146b533db77d5f46f1d0c167b90be2")
  })
}

test "a starting value's record stays when another property gets the id" with scenarios {
  declared = `server.a { port = 80 }  server.b { port ?= server.a.port  peer = server.a.id }`
  inventory = """
    last_id 2
    server.a @server-1 \{ port = 80 }
    server.b @server-2 \{ copies_from = [@server-1]  port = 80 }
    """
  steps = """
    # 0 to add, 1 to change in place, 0 to replace and 0 to remove, in 1 step.
    for inventory 05fbb654aade71d77f8cbb37b8f66c38

    # Change server.b in place.
    update server.b @server-2 \{
      peer = @server-1  # wasn't set
    }

    end
    """

  with_files(declared, inventory, fixed_list, () => {
    expect run_command(plan_site) == printed(steps)
  })
}

test "a script applies once, and planning again gives no steps" with scenarios {
  with_planned_steps(() => {
    log = "created server.db @server-6\nupdated server.web @server-4\ndeleted server.db @server-3\n"
    expect run_command(apply_steps) == CommandResult { stdout: "{log}Applied 3 steps.\n" }
    expect run_command(plan_site).stdout.starts_with("# No steps")
    expect run_command(apply_steps) == failed(
      1,
      "nothing was applied: the inventory isn't the one that this script was planned for, so plan again",
    )
  })
}

test "a script with no steps leaves the inventory's file as it was" with scenarios {
  with_example(() => {
    write_file("site", "")
    write_file("inventory", "# nothing yet")
    expect run_command(apply_input, input: run_command(plan_site).stdout)
      == CommandResult { stdout: "Applied 0 steps.\n" }
    expect read_file("inventory") == "# nothing yet"
  })
}

test "a script that fails partway through changes nothing" with scenarios {
  with_example(() => {
    steps = run_command(plan_site).stdout
    write_file("steps", steps.replace("\nend\n", "delete network.main @network-1 end"))
    expect run_command(apply_steps) == failed(
      1,
      "nothing was applied: step 4, delete network.main @network-1: subnet.apps @subnet-2 still refers to it",
    )
    expect read_file("inventory") == existing.utf8()
  })
}

test "apply doesn't make an inventory that's missing" with scenarios {
  with_planned_steps(() => {
    expect run_command("apply steps -i typo -f fixed") == failed(2, "typo: no such file or folder")
    expect read_file("typo") is none
  })
}

test "apply reports a mistake in the inventory, and leaves it alone" with scenarios {
  with_planned_steps(() => {
    write_file("inventory", `x.a @a { p = @b }`)
    expect run_command(apply_steps) == failed(1, "inventory:1:14: no resource has the id @b")
    expect read_file("inventory") == `x.a @a { p = @b }`
  })
}

test "an option that's given twice is refused, in any spelling, even with the same file"
    with scenarios {
  command = each("plan site", "apply steps", "apply -")
  (name, rest) = each(("fixed", "-i inventory"), ("inventory", "-f fixed"))
  spellings: List<Text> = ["-{name[..1]} ", "-{name[..1]}", "--{name} ", "--{name}="]
  with_planned_steps(() => {
    write_file("other", if name == "fixed" { "network.cidr".bytes } else { existing })
    other = read_file("other")
    steps = read_file("steps") else panic("it was just planned")
    for first in spellings {
      for second in spellings {
        for file in [name, "other"] {
          expect run_command("{command} {first}{name} {rest} {second}{file}", input: steps)
            == failed(2, "--{name} was given twice (see --help)")
        }
      }
    }

    expect read_file("inventory") == existing.utf8() and read_file("other") == other
  })
}

test "whatever fails, the inventory is the old one or the new one" with scenarios {
  with_planned_steps(() => check_all_or_nothing(apply_steps, reads: [plan_site]))
}

test "two commands at once act as if one ran after the other" with scenarios {
  with_planned_steps(() => {
    write_file("nothing", "")
    write_file("teardown", run_command("plan nothing -i inventory -f fixed").stdout)
    other = each(apply_steps, plan_site, "apply teardown -i inventory -f fixed")
    check_concurrent(other, apply_steps, reads: [plan_site])
  })
}

const chain = """
  last_id 4
  dns.www @dns-4 \{ target = @server-3 }
  network.main @network-1 \{ cidr = "10.0.0.0/16" }
  server.web @server-3 \{ subnet = @subnet-2 }
  subnet.apps @subnet-2 \{ network = @network-1 }
  """

test "one replacement forces others, as far as a property that can be updated" with scenarios {
  declared = """
    dns.www \{ target = server.web.id }
    server.web \{ subnet = subnet.apps.id }
    subnet.apps \{ network = network.main.id }
    network.main \{ cidr = "10.1.0.0/16" }
    """
  steps = """
    # 0 to add, 1 to change in place, 3 to replace and 0 to remove, in 7 steps.
    for inventory 4c058bf5c95b9700e8ada6a050123b48

    # Replace network.main: cidr is fixed, and changes.
    create network.main \{
      cidr = "10.1.0.0/16"  # was "10.0.0.0/16"
    }

    # Replace subnet.apps: network is fixed, and needs the id of the new network.main.
    create subnet.apps \{
      network = <network.main.id>  # was @network-1
    }

    # Replace server.web: subnet is fixed, and needs the id of the new subnet.apps.
    create server.web \{
      subnet = <subnet.apps.id>  # was @subnet-2
    }

    # Change dns.www in place.
    update dns.www @dns-4 \{
      target = <server.web.id>  # was @server-3
    }

    # Delete the old server.web, which has been replaced.
    delete server.web @server-3

    # Delete the old subnet.apps, which has been replaced.
    delete subnet.apps @subnet-2

    # Delete the old network.main, which has been replaced.
    delete network.main @network-1

    end
    """

  with_files(declared, chain, fixed_list, () => { expect run_command(plan_site) == printed(steps) })
}

const gate_and_subnet = """
  server.gate \{ subnet = subnet.new.id }
  subnet.new \{ gateway = server.gate.id }
  """

test "one script can build a cycle and take another down" with scenarios {
  inventory = """
    last_id 2
    server.nat @server-2 \{ subnet = @subnet-1 }
    subnet.old @subnet-1 \{ gateway = @server-2 }
    """
  steps = """
    # 2 to add, 0 to change in place, 0 to replace and 2 to remove, in 6 steps.
    for inventory aae53c0acd5519866acf41e0797ad6eb

    # Add subnet.new. A cycle puts off setting gateway.
    create subnet.new \{}

    # Add server.gate.
    create server.gate \{
      subnet = <subnet.new.id>
    }

    # Finish subnet.new, now that the ids that it needs exist.
    update subnet.new <subnet.new.id> \{
      gateway = <server.gate.id>
    }

    # Detach subnet.old, to break a cycle among the resources that are to be deleted.
    update subnet.old @subnet-1 \{
      gateway = unset
    }

    # Remove server.nat, which is no longer declared.
    delete server.nat @server-2

    # Remove subnet.old, which is no longer declared.
    delete subnet.old @subnet-1

    end
    """

  with_files(gate_and_subnet, inventory, fixed_list, () => {
    expect run_command(plan_site) == printed(steps)
  })
}

test "a cycle can't be built once all of its properties are fixed" with scenarios {
  with_files(gate_and_subnet, "", concat([fixed_list, "subnet.gateway"]), () => {
    expect run_command(plan_site) == failed(
      1,
      "none of these can be created first, since each holds the next one's id in a fixed property: "
        + "server.gate -> subnet.new -> server.gate",
    )
  })
}

test "a script is refused once any value in the inventory has changed" with scenarios {
  steps = "for inventory 4c058bf5c95b9700e8ada6a050123b48  delete dns.www @dns-4  end"
  with_files("", chain.replace("10.0.", "10.9."), fixed_list, () => {
    expect run_command(apply_input, input: steps) == failed(
      1,
      "nothing was applied: the inventory isn't the one that this script was planned for, so plan again",
    )
  })
}

test "a script can't delete a resource from the middle of a chain" with scenarios {
  steps = """
    for inventory 4c058bf5c95b9700e8ada6a050123b48
    delete dns.www @dns-4
    delete subnet.apps @subnet-2
    end
    """

  with_files("", chain, fixed_list, () => {
    expect run_command(apply_input, input: steps) == failed(
      1,
      "nothing was applied: step 2, delete subnet.apps @subnet-2: "
        + "server.web @server-3 still refers to it",
    )
    expect read_file("inventory") == chain
  })
}

test "both commands say so if the inventory has run out of ids" with scenarios {
  message = "the inventory's last_id is too large to make another id"
  with_files("", "last_id {Int.max_value()}", fixed_list, () => {
    steps = run_command(plan_site).stdout.replace("\nend\n", `create x.a {} end`)
    expect run_command(apply_input, input: steps) == failed(1, "nothing was applied: {message}")

    write_file("site", `x.a {}`)
    expect run_command(plan_site) == failed(1, message)
  })
}

const pointed_at_green = """
  last_id 3
  dns.www @dns-3 \{ target = @server-2 }
  server.blue @server-1 \{ image = "v1" }
  server.green @server-2 \{ image = "v1" }
  """

test "a value that stands follows the replacement of the resource that it refers to"
    with scenarios {
  declared = """
    server.blue \{ image = "v1" }
    server.green \{ image = "v2" }
    dns.www \{ target ?= server.blue.id }
    """
  steps = """
    # 0 to add, 1 to change in place, 1 to replace and 0 to remove, in 3 steps.
    for inventory 1cd5f38f49df9d07c0634a6525d7c512

    # Replace server.green: image is fixed, and changes.
    create server.green \{
      image = "v2"  # was "v1"
    }

    # Change dns.www in place.
    update dns.www @dns-3 \{
      target = <server.green.id>  # was @server-2
    }

    # Delete the old server.green, which has been replaced.
    delete server.green @server-2

    end
    """

  with_files(declared, pointed_at_green, fixed_list, () => {
    expect run_command(plan_site) == printed(steps)
  })
}

test "a copy with no record doesn't get one by going from = to ?=" with scenarios {
  declared = """
    server.a \{ port = 80 }
    server.b \{ port ?= server.a.port  peer = server.a.id }
    """
  inventory = """
    last_id 2
    server.a @server-1 \{ port = 80 }
    server.b @server-2 \{ peer = @server-1  port = 80 }
    """
  steps = """
    # No steps: the inventory is as declared.
    for inventory 280e71a3339bb7f5380ecbfe56a34772

    end
    """

  with_files(declared, inventory, fixed_list, () => {
    expect run_command(plan_site) == printed(steps)
  })
}
