// Runs both commands on properties that are set with `?=`.
import server/scenarios { run_command }
import ../main { check_converges, failed, fixed_list, plan_site, printed, with_files }

const pointed_at_green = """
  last_id 3
  dns.www @dns-3 \{ target = @server-2 }
  server.blue @server-1 \{ image = "v1" }
  server.green @server-2 \{ image = "v1" }
  """

test "values that differ from their starting values cause no step" with scenarios {
  declared = """
    server.blue \{ image = "debian-12"  size ?= "small" }
    server.green \{ image ?= "debian-13" }
    dns.www \{ target ?= server.blue.id }
    """
  inventory = """
    last_id 3
    dns.www @dns-3 \{ target = @server-2 }
    server.blue @server-1 \{ image = "debian-12"  size = "large" }
    server.green @server-2 \{ image = "debian-12" }
    """
  steps = """
    # No steps: the inventory is as declared.
    for inventory c0fb2a9b5f8bd9a8fa47e2dc84950cc4

    end
    """

  with_files(declared, inventory, fixed_list, () => {
    expect run_command(plan_site) == printed(steps)
  })
}

test "a new resource, or one that lacks the property, gets the starting value" with scenarios {
  declared = """
    server.web \{ port = 8080  size ?= "small"  workers ?= 2 }
    server.cache \{ size ?= "tiny" }
    dns.cache \{ target ?= server.cache.id }
    """
  inventory = `last_id 1  server.web @server-1 { port = 80  size = "large" }`
  steps = """
    # 2 to add, 1 to change in place, 0 to replace and 0 to remove, in 3 steps.
    for inventory e85218c6293602b383080e48a933a406

    # Add server.cache.
    create server.cache \{
      size = "tiny"
    }

    # Add dns.cache.
    create dns.cache \{
      target = <server.cache.id>
    }

    # Change server.web in place.
    update server.web @server-1 \{
      port = 8080  # was 80
      workers = 2  # wasn't set
    }

    end
    """

  with_files(declared, inventory, fixed_list, () => {
    expect run_command(plan_site) == printed(steps)
  })
}

test "a large server that's renamed and replaced doesn't come back small" with scenarios {
  declared = `server.app was server.web { image = "debian-13"  size ?= "small" }`
  inventory = `last_id 1  server.web @server-1 { image = "debian-12"  size = "large" }`
  steps = """
    # 1 to rename, 0 to add, 0 to change in place, 1 to replace and 0 to remove, in 3 steps.
    for inventory 234762cd0fb932156914d6f23c0e4287

    # Rename server.web to server.app.
    rename server.web @server-1 to server.app

    # Replace server.app: image is fixed, and changes.
    create server.app \{
      image = "debian-13"  # was "debian-12"
      size = "large"
    }

    # Delete the old server.app, which has been replaced.
    delete server.app @server-1

    end
    """
  log = """
    renamed server.web @server-1 to server.app
    created server.app @server-2
    deleted server.app @server-1
    Applied 3 steps.
    """

  with_files(declared, inventory, fixed_list, () => {
    check_converges(steps, log, "5c5b459c5131d9ba00262f515a568663")
  })
}

test "a value that stands follows the replacement of the resource that it refers to"
    with scenarios {
  declared = """
    server.blue \{ image = "v1" }
    server.green \{ image = "v2" }
    dns.www \{ target ?= server.blue.id }
    """
  steps = """
    # 0 to add, 1 to change in place, 1 to replace and 0 to remove, in 3 steps.
    for inventory 1cd5f38f49df9d07c0634a6525d7c512

    # Replace server.green: image is fixed, and changes.
    create server.green \{
      image = "v2"  # was "v1"
    }

    # Change dns.www in place.
    update dns.www @dns-3 \{
      target = <server.green.id>  # was @server-2
    }

    # Delete the old server.green, which has been replaced.
    delete server.green @server-2

    end
    """

  with_files(declared, pointed_at_green, fixed_list, () => {
    expect run_command(plan_site) == printed(steps)
  })
}

test "a plan is refused if a value that stands refers to a resource that's removed" with scenarios {
  (blue, inventory) = each(
    ("", `server.blue @blue {}  server.green @green {}  dns.www @www { target = @green }`),
    (`image = "v1"`, pointed_at_green),
  )
  declared = "server.blue \{ {blue} }  dns.www \{ target ?= server.blue.id }"
  with_files(declared, inventory, fixed_list, () => {
    expect run_command(plan_site) == failed(
      1,
      "server.green is no longer declared, but can't be deleted: dns.www.target refers to it in "
        + "the inventory, and that value stands because of ?=",
    )
  })
}

test "copying a property that has a starting value is a mistake" with scenarios {
  declared = """
    server.web \{
      size ?= "small"
    }

    server.spare \{
      size = server.web.size
    }
    """

  with_files(declared, "", fixed_list, () => {
    expect run_command(plan_site)
      == failed(1, "site:6:10: server.web.size can't be copied: it has only a starting value")
  })
}

test "an inventory can't have a starting value" with scenarios {
  inventory = "last_id 1\n\nserver.web @server-1 \{\n  size ?= \"large\"\n}\n"
  with_files(`server.web { size ?= "small" }`, inventory, fixed_list, () => {
    expect run_command(plan_site) == failed(1, "inventory:4:8: expected `=`")
  })
}
