// Runs `plan` on ordinary changes, cycles and files that it has to refuse.
import server/scenarios { read_file, run_command, start_command, write_file }
import ../main {
  chain, check_converges, existing, failed, fixed_list, plan_site, printed, with_example,
  with_files,
}

const gate_and_subnet = """
  server.gate \{ subnet = subnet.new.id }
  subnet.new \{ gateway = server.gate.id }
  """

test "plan prints a script, and leaves the inventory alone" with scenarios {
  with_example(() => {
    result = run_command(plan_site)
    expect result.exit_code == 0 and result.stderr == ""
    expect result.stdout.lines().filter(line => line.contains(" server.") and line[0] != '#')
      == ["create server.db \{", "update server.web @server-4 \{", "delete server.db @server-3"]
    expect read_file("inventory") == existing.utf8()
  })
}

test "one replacement forces others, as far as a property that can be updated" with scenarios {
  declared = """
    dns.www \{ target = server.web.id }
    server.web \{ subnet = subnet.apps.id }
    subnet.apps \{ network = network.main.id }
    network.main \{ cidr = "10.1.0.0/16" }
    """
  steps = """
    # 0 to add, 1 to change in place, 3 to replace and 0 to remove, in 7 steps.
    for inventory 4c058bf5c95b9700e8ada6a050123b48

    # Replace network.main: cidr is fixed, and changes.
    create network.main \{
      cidr = "10.1.0.0/16"  # was "10.0.0.0/16"
    }

    # Replace subnet.apps: network is fixed, and needs the id of the new network.main.
    create subnet.apps \{
      network = <network.main.id>  # was @network-1
    }

    # Replace server.web: subnet is fixed, and needs the id of the new subnet.apps.
    create server.web \{
      subnet = <subnet.apps.id>  # was @subnet-2
    }

    # Change dns.www in place.
    update dns.www @dns-4 \{
      target = <server.web.id>  # was @server-3
    }

    # Delete the old server.web, which has been replaced.
    delete server.web @server-3

    # Delete the old subnet.apps, which has been replaced.
    delete subnet.apps @subnet-2

    # Delete the old network.main, which has been replaced.
    delete network.main @network-1

    end
    """

  with_files(declared, chain, fixed_list, () => { expect run_command(plan_site) == printed(steps) })
}

test "invisible characters show in a script, which applies and leaves nothing to do"
    with scenarios {
  declared = """
    server.db \{
      image = "postgres-16\u{200b}"
      label = "café one"
    }
    """
  inventory = """
    last_id 1

    server.db @server-1 \{
      image = "postgres-16"
      label = "café\u{a0}one"
    }
    """
  list = "server.image"
  steps = """
    # 0 to add, 0 to change in place, 1 to replace and 0 to remove, in 2 steps.
    for inventory 1b477cd41b3a3b5076169615dec8efce

    # Replace server.db: image is fixed, and changes.
    create server.db \{
      image = "postgres-16\\u\{200b}"  # was "postgres-16"
      label = "café one"  # was "café\\u\{a0}one"
    }

    # Delete the old server.db, which has been replaced.
    delete server.db @server-1

    end
    """
  log = """
    created server.db @server-2
    deleted server.db @server-1
    Applied 2 steps.
    """

  with_files(declared, inventory, list, () => {
    check_converges(steps, log, "de00b3a58d2818b535a32d0479b5fbab")
  })
}

test "one script can build a cycle and take another down" with scenarios {
  inventory = """
    last_id 2
    server.nat @server-2 \{ subnet = @subnet-1 }
    subnet.old @subnet-1 \{ gateway = @server-2 }
    """
  steps = """
    # 2 to add, 0 to change in place, 0 to replace and 2 to remove, in 6 steps.
    for inventory aae53c0acd5519866acf41e0797ad6eb

    # Add subnet.new. A cycle puts off setting gateway.
    create subnet.new \{}

    # Add server.gate.
    create server.gate \{
      subnet = <subnet.new.id>
    }

    # Finish subnet.new, now that the ids that it needs exist.
    update subnet.new <subnet.new.id> \{
      gateway = <server.gate.id>
    }

    # Detach subnet.old, to break a cycle among the resources that are to be deleted.
    update subnet.old @subnet-1 \{
      gateway = unset
    }

    # Remove server.nat, which is no longer declared.
    delete server.nat @server-2

    # Remove subnet.old, which is no longer declared.
    delete subnet.old @subnet-1

    end
    """

  with_files(gate_and_subnet, inventory, fixed_list, () => {
    expect run_command(plan_site) == printed(steps)
  })
}

test "a cycle can't be built once all of its properties are fixed" with scenarios {
  with_files(gate_and_subnet, "", concat([fixed_list, "subnet.gateway"]), () => {
    expect run_command(plan_site) == failed(
      1,
      "none of these can be created first, since each holds the next one's id in a fixed property: "
        + "server.gate -> subnet.new -> server.gate",
    )
  })
}

test "a change that no order of steps can make is refused" with scenarios {
  with_example(() => {
    write_file("site", `server.a { subnet = subnet.b.id } subnet.b { network = server.a.id }`)
    expect run_command(plan_site) == failed(
      1,
      "none of these can be created first, since each holds the next one's id in a fixed property: "
        + "server.a -> subnet.b -> server.a",
    )
  })
}

test "a ring that can't be taken down is named" with scenarios {
  with_example(() => {
    write_file("inventory", `server.a @a { subnet = @b } subnet.b @b { network = @a }`)
    expect run_command(plan_site) == failed(
      1,
      "none of these can be deleted first, since each holds the next one's id in a fixed property: "
        + "subnet.b -> server.a -> subnet.b",
    )
  })
}

test "a mistake names its file, line and column" with scenarios {
  with_example(() => {
    write_file("bad", "\nx.a \{ p = x.b.id }")
    expect run_command("plan bad -i inventory -f fixed")
      == failed(1, "bad:2:11: x.b isn't declared")
    expect run_command("plan site -i bad -f fixed")
      == failed(1, "bad:2:5: expected an id, as in @server-1")
    expect run_command("plan site -i inventory -f bad")
      == failed(1, "bad:2:5: expected a kind and a property, as in server.image")
    write_file("bad", [u8(0xff)])
    expect run_command("plan bad -i inventory -f fixed") == failed(1, "bad: not UTF-8 text")
  })
}

test "0644 isn't planned as 644" with scenarios {
  declared = """
    server.web-01 \{
      spares = 0
      umask = "022"
      mode = 0644
    }
    """

  with_files(declared, "", fixed_list, () => {
    expect run_command(plan_site)
      == failed(1, "site:4:10: a number can't have a leading zero: quote it, or drop the zero")
  })
}

test "a fixed list whose lines end in CR isn't taken for one long comment" with scenarios {
  with_example(() => {
    write_file("fixed", fixed_list.replace("\n", "\r"))
    expect run_command(plan_site)
      == failed(1, `fixed:1:49: the character \u{d} is only allowed as an escape in a text`)
  })
}

test "a missing inventory isn't taken for an empty one" with scenarios {
  with_example(() => {
    expect run_command("plan site -i typo -f fixed") == failed(2, "typo: no such file or folder")
    expect run_command("plan site -i inventory").exit_code == 2
  })
}

test "a script that can't be printed is reported" with scenarios {
  with_example(() => {
    process = start_command(plan_site)
    process.close_output()
    expect process.wait_for_exit(1m) == 3
  })
}
