// Runs both commands on renames.
import server/scenarios { read_file, run_command }
import ../main { apply_input, check_converges, failed, fixed_list, plan_site, printed, with_files }

const two_servers = `last_id 2  server.db @server-1 {}  server.postgres @server-2 {}`

test "renaming takes one step for each resource, and leaves nothing to do" with scenarios {
  declared = """
    network.prod was network.main, network.default \{
      cidr = "10.0.0.0/16"
    }

    subnet.apps \{
      network = network.prod.id
    }

    server.postgres was server.db \{
      subnet = subnet.apps.id
      port = 5432
    }

    server.mail \{
      port = 25
    }

    firewall.inner \{
      ports = [server.postgres.port, server.mail.port]
    }
    """
  inventory = """
    last_id 5

    firewall.inner @firewall-5 \{
      copies_from = [@server-3, @server-4]
      ports = [5432, 25]
    }

    network.main @network-1 \{
      cidr = "10.0.0.0/16"
    }

    server.db @server-3 \{
      port = 5432
      subnet = @subnet-2
    }

    server.mail @server-4 \{
      port = 25
    }

    subnet.apps @subnet-2 \{
      network = @network-1
    }
    """
  steps = """
    # 2 to rename, 0 to add, 0 to change in place, 0 to replace and 0 to remove, in 2 steps.
    for inventory 057cc06b42ff0aef18d5d54e7a962718

    # Rename network.main to network.prod.
    rename network.main @network-1 to network.prod

    # Rename server.db to server.postgres.
    rename server.db @server-3 to server.postgres

    end
    """
  log = """
    renamed network.main @network-1 to network.prod
    renamed server.db @server-3 to server.postgres
    Applied 2 steps.
    """

  with_files(declared, inventory, fixed_list, () => {
    check_converges(steps, log, "079da4c240f65bc7f92286c820fd9f67")
  })
}

test "a renamed resource may also be changed or replaced" with scenarios {
  declared = """
    server.postgres was server.pg, server.db \{
      image = "postgres-17"
    }

    server.app was server.web \{
      database = server.postgres.id
    }

    server.cache was server.redis \{
      image = "redis-7"
    }
    """
  inventory = """
    last_id 2

    server.db @server-1 \{
      image = "postgres-16"
    }

    server.web @server-2 \{
      database = @server-1
    }
    """
  steps = """
    # 2 to rename, 1 to add, 1 to change in place, 1 to replace and 0 to remove, in 6 steps.
    for inventory e8e5bc2346453f70fe09553117550a06

    # Rename server.web to server.app.
    rename server.web @server-2 to server.app

    # Rename server.db to server.postgres.
    rename server.db @server-1 to server.postgres

    # Replace server.postgres: image is fixed, and changes.
    create server.postgres \{
      image = "postgres-17"  # was "postgres-16"
    }

    # Add server.cache.
    create server.cache \{
      image = "redis-7"
    }

    # Change server.app in place.
    update server.app @server-2 \{
      database = <server.postgres.id>  # was @server-1
    }

    # Delete the old server.postgres, which has been replaced.
    delete server.postgres @server-1

    end
    """

  with_files(declared, inventory, fixed_list, () => {
    expect run_command(plan_site) == printed(steps)
  })
}

test "a former name may be declared again, as another resource" with scenarios {
  declared = """
    server.archive was server.db \{
      image = "postgres-16"
    }

    server.db \{
      image = "postgres-17"
    }

    job.backup \{
      source = server.archive.id
    }

    server.web \{
      database = server.db.id
    }
    """
  inventory = """
    last_id 3

    job.backup @job-3 \{
      source = @server-1
    }

    server.db @server-1 \{
      image = "postgres-16"
    }

    server.web @server-2 \{
      database = @server-1
    }
    """
  steps = """
    # 1 to rename, 1 to add, 1 to change in place, 0 to replace and 0 to remove, in 3 steps.
    for inventory 3a2a68588b8bf808ef3158d990260598

    # Rename server.db to server.archive.
    rename server.db @server-1 to server.archive

    # Add server.db.
    create server.db \{
      image = "postgres-17"
    }

    # Change server.web in place.
    update server.web @server-2 \{
      database = <server.db.id>  # was @server-1
    }

    end
    """

  with_files(declared, inventory, fixed_list, () => {
    expect run_command(plan_site) == printed(steps)
  })
}

test "an old `was` doesn't destroy the resource that has the former name now" with scenarios {
  declared = """
    server.archive was server.db \{ image = "postgres-16" }
    server.db \{ image = "postgres-17" }
    """
  inventory = `last_id 2  server.db @server-2 { image = "postgres-17" }`

  with_files(declared, inventory, fixed_list, () => {
    expect run_command(plan_site) == failed(
      1,
      "server.db @server-2 would be renamed to server.archive and then replaced, though server.db "
        + "is declared again: drop the former name, or rename it in a plan of its own",
    )
  })
}

test "a plan is refused if a declaration finds several resources" with scenarios {
  with_files(`server.postgres was server.db {}`, two_servers, fixed_list, () => {
    expect run_command(plan_site) == failed(
      1,
      "server.postgres could be any of these, which are all in the inventory: server.db, server.postgres",
    )
  })
}

test "a rename to a name that's taken is refused, though a later step would free it"
    with scenarios {
  steps = """
    for inventory 6342e94dc9c44ef7ef384bf2a395a612

    rename server.db @server-1 to server.old
    rename server.postgres @server-2 to server.old
    delete server.old @server-1

    end
    """

  with_files("", two_servers, fixed_list, () => {
    expect run_command(apply_input, input: steps) == failed(
      1,
      "nothing was applied: step 2, rename server.postgres @server-2 to server.old: "
        + "@server-1 has that name already",
    )
    expect read_file("inventory") == two_servers
  })
}

test "a former name of another kind is a mistake" with scenarios {
  with_files(
    `database.main was server.db {}`,
    `last_id 1  server.db @server-1 {}`,
    fixed_list,
    () => {
      expect run_command(plan_site)
        == failed(1, "site:1:19: server.db isn't of the same kind as database.main")
    },
  )
}
