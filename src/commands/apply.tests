// Runs `apply`, which has to save all of a script or none of it.
import server/scenarios {
  CommandResult, check_all_or_nothing, check_concurrent, read_file, run_command, write_file,
}
import ../main {
  apply_input, apply_steps, chain, existing, failed, fixed_list, plan_site, with_example,
  with_files, with_planned_steps,
}

test "a script applies once, and planning again gives no steps" with scenarios {
  with_planned_steps(() => {
    log = "created server.db @server-6\nupdated server.web @server-4\ndeleted server.db @server-3\n"
    expect run_command(apply_steps) == CommandResult { stdout: "{log}Applied 3 steps.\n" }
    expect run_command(plan_site).stdout.starts_with("# No steps")
    expect run_command(apply_steps) == failed(
      1,
      "nothing was applied: the inventory isn't the one that this script was planned for, so plan again",
    )
  })
}

test "a script with no steps leaves the inventory's file as it was" with scenarios {
  with_example(() => {
    write_file("site", "")
    write_file("inventory", "# nothing yet")
    expect run_command(apply_input, input: run_command(plan_site).stdout)
      == CommandResult { stdout: "Applied 0 steps.\n" }
    expect read_file("inventory") == "# nothing yet"
  })
}

test "a script is refused once any value in the inventory has changed" with scenarios {
  steps = "for inventory 4c058bf5c95b9700e8ada6a050123b48  delete dns.www @dns-4  end"
  with_files("", chain.replace("10.0.", "10.9."), fixed_list, () => {
    expect run_command(apply_input, input: steps) == failed(
      1,
      "nothing was applied: the inventory isn't the one that this script was planned for, so plan again",
    )
  })
}

test "a script that fails partway through changes nothing" with scenarios {
  with_example(() => {
    steps = run_command(plan_site).stdout
    write_file("steps", steps.replace("\nend\n", "delete network.main @network-1 end"))
    expect run_command(apply_steps) == failed(
      1,
      "nothing was applied: step 4, delete network.main @network-1: subnet.apps @subnet-2 still refers to it",
    )
    expect read_file("inventory") == existing.utf8()
  })
}

test "a script can't delete a resource from the middle of a chain" with scenarios {
  steps = """
    for inventory 4c058bf5c95b9700e8ada6a050123b48
    delete dns.www @dns-4
    delete subnet.apps @subnet-2
    end
    """

  with_files("", chain, fixed_list, () => {
    expect run_command(apply_input, input: steps) == failed(
      1,
      "nothing was applied: step 2, delete subnet.apps @subnet-2: "
        + "server.web @server-3 still refers to it",
    )
    expect read_file("inventory") == chain
  })
}

test "apply doesn't make an inventory that's missing" with scenarios {
  with_planned_steps(() => {
    expect run_command("apply steps -i typo -f fixed") == failed(2, "typo: no such file or folder")
    expect read_file("typo") is none
  })
}

test "apply reports a mistake in the inventory, and leaves it alone" with scenarios {
  with_planned_steps(() => {
    write_file("inventory", `x.a @a { p = @b }`)
    expect run_command(apply_steps) == failed(1, "inventory:1:14: no resource has the id @b")
    expect read_file("inventory") == `x.a @a { p = @b }`
  })
}

test "whatever fails, the inventory is the old one or the new one" with scenarios {
  with_planned_steps(() => check_all_or_nothing(apply_steps, reads: [plan_site]))
}

test "two commands at once act as if one ran after the other" with scenarios {
  with_planned_steps(() => {
    write_file("nothing", "")
    write_file("teardown", run_command("plan nothing -i inventory -f fixed").stdout)
    other = each(apply_steps, plan_site, "apply teardown -i inventory -f fixed")
    check_concurrent(other, apply_steps, reads: [plan_site])
  })
}
