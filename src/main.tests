// These tests run the real main on a simulated machine.
import server/scenarios {
  CommandResult, check_all_or_nothing, check_concurrent, read_file, run_command, start_command,
  write_file,
}

const site: [u8] = embed "../example/site.decl"
const existing: [u8] = embed "../example/site.inventory"
const fixed_list: [u8] = embed "../example/site.fixed"

const plan_site = "plan site -i inventory -f fixed"
const apply_steps = "apply steps -i inventory -f fixed"

fn with_example(scene: fn()) {
  scenarios.run(main, autostart: false, () => {
    write_file("site", site)
    write_file("inventory", existing)
    write_file("fixed", fixed_list)
    scene()
  })
}

fn failed(exit_code: u8, message: Str) -> CommandResult {
  CommandResult { exit_code, stderr: "stepwise: {message}\n" }
}

test "plan prints a script, and leaves the inventory alone" with scenarios {
  with_example(() => {
    result = run_command(plan_site)
    expect result.exit_code == 0 and result.stderr == ""
    expect result.stdout.lines().filter(line => line.contains(" server.") and line[0] != '#')
      == ["create server.db \{", "update server.web @server-4 \{", "delete server.db @server-3"]
    expect read_file("inventory") == existing.utf8()
  })
}

test "a mistake names its file, line and column" with scenarios {
  with_example(() => {
    write_file("bad", "\nx.a \{ p = x.b.id }")
    expect run_command("plan bad -i inventory -f fixed")
      == failed(1, "bad:2:11: x.b isn't declared")
    expect run_command("plan site -i bad -f fixed")
      == failed(1, "bad:2:5: expected an id, as in @server-1")
    expect run_command("plan site -i inventory -f bad")
      == failed(1, "bad:2:5: expected a kind and a property, as in server.image")
    write_file("bad", [u8(0xff)])
    expect run_command("plan bad -i inventory -f fixed") == failed(1, "bad: not UTF-8 text")
  })
}

test "a fixed list whose lines end in CR isn't taken for one long comment" with scenarios {
  with_example(() => {
    write_file("fixed", fixed_list.replace("\n", "\r"))
    expect run_command(plan_site)
      == failed(1, `fixed:1:49: the character \u{d} is only allowed as an escape in a text`)
  })
}

test "a change that no order of steps can make is refused" with scenarios {
  with_example(() => {
    write_file("site", `server.a { subnet = subnet.b.id } subnet.b { network = server.a.id }`)
    expect run_command(plan_site) == failed(
      1,
      "none of these can be created first, since each holds the next one's id in a fixed property: "
        + "server.a -> subnet.b -> server.a",
    )
  })
}

test "a ring that can't be taken down is named" with scenarios {
  with_example(() => {
    write_file("inventory", `server.a @a { subnet = @b } subnet.b @b { network = @a }`)
    expect run_command(plan_site) == failed(
      1,
      "none of these can be deleted first, since each holds the next one's id in a fixed property: "
        + "subnet.b -> server.a -> subnet.b",
    )
  })
}

test "a missing inventory isn't taken for an empty one" with scenarios {
  with_example(() => {
    expect run_command("plan site -i typo -f fixed") == failed(2, "typo: no such file or folder")
    expect run_command("plan site -i inventory").exit_code == 2
  })
}

test "a script that can't be printed is reported" with scenarios {
  with_example(() => {
    process = start_command(plan_site)
    process.close_output()
    expect process.wait_for_exit(1m) == 3
  })
}

fn with_planned_steps(scene: fn()) {
  with_example(() => {
    write_file("steps", run_command(plan_site).stdout)
    scene()
  })
}

test "a script applies once, and planning again gives no steps" with scenarios {
  with_planned_steps(() => {
    log = "created server.db @server-6\nupdated server.web @server-4\ndeleted server.db @server-3\n"
    expect run_command(apply_steps) == CommandResult { stdout: "{log}Applied 3 steps.\n" }
    expect run_command(plan_site).stdout.starts_with("# No steps")
    expect run_command(apply_steps) == failed(
      1,
      "nothing was applied: the inventory isn't the one that this script was planned for, so plan again",
    )
  })
}

test "a script with no steps leaves the inventory's file as it was" with scenarios {
  with_example(() => {
    write_file("site", "")
    write_file("inventory", "# nothing yet")
    expect run_command("apply - -i inventory -f fixed", input: run_command(plan_site).stdout)
      == CommandResult { stdout: "Applied 0 steps.\n" }
    expect read_file("inventory") == "# nothing yet"
  })
}

test "a script that fails partway through changes nothing" with scenarios {
  with_example(() => {
    steps = run_command(plan_site).stdout
    write_file("steps", steps.replace("\nend\n", "delete network.main @network-1 end"))
    expect run_command(apply_steps) == failed(
      1,
      "nothing was applied: step 4, delete network.main @network-1: subnet.apps @subnet-2 still refers to it",
    )
    expect read_file("inventory") == existing.utf8()
  })
}

test "apply doesn't make an inventory that's missing" with scenarios {
  with_planned_steps(() => {
    expect run_command("apply steps -i typo -f fixed") == failed(2, "typo: no such file or folder")
    expect read_file("typo") is none
  })
}

test "apply reports a mistake in the inventory, and leaves it alone" with scenarios {
  with_planned_steps(() => {
    write_file("inventory", `x.a @a { p = @b }`)
    expect run_command(apply_steps) == failed(1, "inventory:1:14: no resource has the id @b")
    expect read_file("inventory") == `x.a @a { p = @b }`
  })
}

test "whatever fails, the inventory is the old one or the new one" with scenarios {
  with_planned_steps(() => check_all_or_nothing(apply_steps, reads: [plan_site]))
}

test "two commands at once act as if one ran after the other" with scenarios {
  with_planned_steps(() => {
    write_file("nothing", "")
    write_file("teardown", run_command("plan nothing -i inventory -f fixed").stdout)
    other = each(apply_steps, plan_site, "apply teardown -i inventory -f fixed")
    check_concurrent(other, apply_steps, reads: [plan_site])
  })
}
