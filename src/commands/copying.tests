// Runs both commands on copies, to see what `copies_from` records.
import server/scenarios { run_command }
import ../main { check_converges, fixed_list, plan_site, printed, with_files }

test "a copy is recorded beside its source's id, unless both are set with =" with scenarios {
  declared = """
    server.a \{ port = 80 }
    server.b \{ port ?= server.a.port  peer = server.a.id }
    server.c \{ port = server.a.port  peer ?= server.a.id }
    server.d \{ port = server.a.port  peer = server.a.id }
    """
  steps = """
    # 4 to add, 0 to change in place, 0 to replace and 0 to remove, in 4 steps.
    for inventory 242a272801b2e32376c0dade15398f36

    # Add server.a.
    create server.a \{
      port = 80
    }

    # Add server.b.
    create server.b \{
      port = 80
      peer = <server.a.id>
      copies_from = [<server.a.id>]
    }

    # Add server.c.
    create server.c \{
      port = 80
      peer = <server.a.id>
      copies_from = [<server.a.id>]
    }

    # Add server.d.
    create server.d \{
      port = 80
      peer = <server.a.id>
    }

    end
    """
  log = """
    created server.a @server-1
    created server.b @server-2
    created server.c @server-3
    created server.d @server-4
    Applied 4 steps.
    """

  with_files(declared, "", fixed_list, () => {
    check_converges(steps, log, "32146b533db77d5f46f1d0c167b90be2")
  })
}

test "a starting value's record stays when another property gets the id" with scenarios {
  declared = `server.a { port = 80 }  server.b { port ?= server.a.port  peer = server.a.id }`
  inventory = """
    last_id 2
    server.a @server-1 \{ port = 80 }
    server.b @server-2 \{ copies_from = [@server-1]  port = 80 }
    """
  steps = """
    # 0 to add, 1 to change in place, 0 to replace and 0 to remove, in 1 step.
    for inventory 05fbb654aade71d77f8cbb37b8f66c38

    # Change server.b in place.
    update server.b @server-2 \{
      peer = @server-1  # wasn't set
    }

    end
    """

  with_files(declared, inventory, fixed_list, () => {
    expect run_command(plan_site) == printed(steps)
  })
}

test "a copy with no record doesn't get one by going from = to ?=" with scenarios {
  declared = """
    server.a \{ port = 80 }
    server.b \{ port ?= server.a.port  peer = server.a.id }
    """
  inventory = """
    last_id 2
    server.a @server-1 \{ port = 80 }
    server.b @server-2 \{ peer = @server-1  port = 80 }
    """
  steps = """
    # No steps: the inventory is as declared.
    for inventory 280e71a3339bb7f5380ecbfe56a34772

    end
    """

  with_files(declared, inventory, fixed_list, () => {
    expect run_command(plan_site) == printed(steps)
  })
}
