// These tests run the real main on a simulated machine.
import server/scenarios { CommandResult, read_file, run_command, start_command, write_file }

const site: [u8] = embed "../example/site.decl"
const existing: [u8] = embed "../example/site.inventory"
const fixed_list: [u8] = embed "../example/site.fixed"

const plan_site = "plan site -i inventory -f fixed"

fn with_example(scene: fn()) {
  scenarios.run(main, autostart: false, () => {
    write_file("site", site)
    write_file("inventory", existing)
    write_file("fixed", fixed_list)
    scene()
  })
}

fn failed(exit_code: u8, message: Str) -> CommandResult {
  CommandResult { exit_code, stderr: "stepwise: {message}\n" }
}

test "plan prints a script, and leaves the inventory alone" with scenarios {
  with_example(() => {
    result = run_command(plan_site)
    expect result.exit_code == 0 and result.stderr == ""
    expect result.stdout.lines().filter(line => line.contains(" server.") and line[0] != '#')
      == ["create server.db \{", "update server.web @server-4 \{", "delete server.db @server-3"]
    expect read_file("inventory") == existing.utf8()
  })
}

test "a mistake names its file, line and column" with scenarios {
  with_example(() => {
    write_file("bad", "\nx.a \{ p = x.b.id }")
    expect run_command("plan bad -i inventory -f fixed")
      == failed(1, "bad:2:11: x.b isn't declared")
    expect run_command("plan site -i bad -f fixed")
      == failed(1, "bad:2:5: expected an id, as in @server-1")
    expect run_command("plan site -i inventory -f bad")
      == failed(1, "bad:2:5: expected a kind and a property, as in server.image")
    write_file("bad", [u8(0xff)])
    expect run_command("plan bad -i inventory -f fixed") == failed(1, "bad: not UTF-8 text")
  })
}

test "a change that no order of steps can make is refused" with scenarios {
  with_example(() => {
    write_file("site", `server.a { subnet = subnet.b.id } subnet.b { network = server.a.id }`)
    expect run_command(plan_site) == failed(
      1,
      "none of these can be created first, since each holds the next one's id in a fixed property: "
        + "server.a -> subnet.b -> server.a",
    )
  })
}

test "a missing inventory isn't taken for an empty one" with scenarios {
  with_example(() => {
    expect run_command("plan site -i typo -f fixed") == failed(2, "typo: no such file or folder")
    expect run_command("plan site -i inventory").exit_code == 2
  })
}

test "a script that can't be printed is reported" with scenarios {
  with_example(() => {
    process = start_command(plan_site)
    process.close_output()
    expect process.wait_for_exit(1m) == 3
  })
}
