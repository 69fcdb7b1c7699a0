// Runs the real main on a simulated machine. This file has the helpers, and the tests that apply to
// both commands. The rest are in commands/, by subject.
import server/scenarios { CommandResult, read_file, run_command, write_file }

pub const site: [u8] = embed "../example/site.decl"
pub const existing: [u8] = embed "../example/site.inventory"
pub const fixed_list: [u8] = embed "../example/site.fixed"

// An inventory in which each resource but the network holds the id of another.
pub const chain = """
  last_id 4
  dns.www @dns-4 \{ target = @server-3 }
  network.main @network-1 \{ cidr = "10.0.0.0/16" }
  server.web @server-3 \{ subnet = @subnet-2 }
  subnet.apps @subnet-2 \{ network = @network-1 }
  """

pub const plan_site = "plan site -i inventory -f fixed"
pub const apply_input = "apply - -i inventory -f fixed"
pub const apply_steps = "apply steps -i inventory -f fixed"

pub fn with_files(declared: [u8], inventory: [u8], list: [u8], scene: fn()) {
  scenarios.run(main, autostart: false, () => {
    write_file("site", declared)
    write_file("inventory", inventory)
    write_file("fixed", list)
    scene()
  })
}

pub fn with_example(scene: fn()) { with_files(site, existing, fixed_list, scene) }

pub fn with_planned_steps(scene: fn()) {
  with_example(() => {
    write_file("steps", run_command(plan_site).stdout)
    scene()
  })
}

pub fn printed(lines: Str) -> CommandResult { CommandResult { stdout: "{lines}\n" } }

pub fn failed(exit_code: u8, message: Str) -> CommandResult {
  CommandResult { exit_code, stderr: "stepwise: {message}\n" }
}

// Checks all that's printed by planning, applying and planning again. `fingerprint` is that of the
// inventory afterward.
pub fn check_converges(steps: Str, log: Str, fingerprint: Str) {
  expect run_command(plan_site) == printed(steps)
  expect run_command(apply_input, input: steps) == printed(log)
  expect run_command(plan_site)
    == printed("# No steps: the inventory is as declared.\nfor inventory {fingerprint}\n\nend")
}

test "an option that's given twice is refused, in any spelling, even with the same file"
    with scenarios {
  command = each("plan site", "apply steps", "apply -")
  (name, rest) = each(("fixed", "-i inventory"), ("inventory", "-f fixed"))
  spellings: List<Text> = ["-{name[..1]} ", "-{name[..1]}", "--{name} ", "--{name}="]
  with_planned_steps(() => {
    write_file("other", if name == "fixed" { "network.cidr".bytes } else { existing })
    other = read_file("other")
    steps = read_file("steps") else panic("it was just planned")
    for first in spellings {
      for second in spellings {
        for file in [name, "other"] {
          expect run_command("{command} {first}{name} {rest} {second}{file}", input: steps)
            == failed(2, "--{name} was given twice (see --help)")
        }
      }
    }

    expect read_file("inventory") == existing.utf8() and read_file("other") == other
  })
}

test "both commands say so if the inventory has run out of ids" with scenarios {
  message = "the inventory's last_id is too large to make another id"
  with_files("", "last_id {Int.max_value()}", fixed_list, () => {
    steps = run_command(plan_site).stdout.replace("\nend\n", `create x.a {} end`)
    expect run_command(apply_input, input: steps) == failed(1, "nothing was applied: {message}")

    write_file("site", `x.a {}`)
    expect run_command(plan_site) == failed(1, message)
  })
}
