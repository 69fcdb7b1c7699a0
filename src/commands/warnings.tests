// Runs `plan` with misspelled fixed entries and pasted ids.
import server/scenarios { run_command, write_file }
import ../main { existing, fixed_list, plan_site, printed, site, with_files }

test "a misspelled fixed entry gets a warning, and the plan is otherwise the same" with scenarios {
  steps = """
    # 0 to add, 1 to change in place, 0 to replace and 0 to remove, in 1 step.
    # Warning: server.image is changed in place, and the fixed list has server.imgae, which nothing uses.
    for inventory 22216fb1f6d0f89b910392eb1d083c51

    # Change server.db in place.
    update server.db @server-3 \{
      image = "postgres-17"  # was "postgres-16"
    }

    end
    """

  with_files(site, existing, fixed_list.replace("server.image", "server.imgae"), () => {
    expect run_command(plan_site) == printed(steps)

    write_file("fixed", fixed_list.replace("server.image", ""))
    expect run_command(plan_site)
      == printed(steps.lines().filter(line => not line.starts_with("# Warning")).join("\n"))
  })
}

test "each misspelling gets one line, however many resources change" with scenarios {
  declared = """
    server.a \{ image = "v2" }
    server.b \{ image = "v2" }
    """
  inventory = """
    last_id 2

    server.a @server-1 \{
      image = "v1"
      zone = "east"
    }

    server.b @server-2 \{
      image = "v1"
    }
    """
  list = """
    sever.zone
    server.images
    Server.image
    """
  steps = """
    # 0 to add, 2 to change in place, 0 to replace and 0 to remove, in 2 steps.
    # Warning: server.image is changed in place, and the fixed list has Server.image, which nothing uses.
    # Warning: server.image is changed in place, and the fixed list has server.images, which nothing uses.
    # Warning: server.zone is changed in place, and the fixed list has sever.zone, which nothing uses.
    for inventory 2b4b6b058f955191e17826fb35583c82

    # Change server.a in place.
    update server.a @server-1 \{
      image = "v2"  # was "v1"
      zone = unset  # was "east"
    }

    # Change server.b in place.
    update server.b @server-2 \{
      image = "v2"  # was "v1"
    }

    end
    """

  with_files(declared, inventory, list, () => { expect run_command(plan_site) == printed(steps) })
}

test "an entry that's used, or isn't one slip from a change, gets no warning" with scenarios {
  declared = """
    server.a \{
      image = "v2"
      ports = [80, 443]
      size = "small"
    }
    """
  inventory = """
    last_id 2

    server.a @server-1 \{
      image = "v1"
      ports = [80]
      size = "small"
    }

    server.old @server-2 \{
      port = 22
    }
    """
  list = """
    server.port  # the inventory uses it
    server.imgea  # two slips from image
    server.sise  # size does not change
    server.zone
    """
  steps = """
    # 0 to add, 1 to change in place, 0 to replace and 1 to remove, in 2 steps.
    for inventory d0c9bb90ae1337c441332e4cb4f67ea8

    # Change server.a in place.
    update server.a @server-1 \{
      image = "v2"  # was "v1"
      ports = [80, 443]  # was [80]
    }

    # Remove server.old, which is no longer declared.
    delete server.old @server-2

    end
    """

  with_files(declared, inventory, list, () => { expect run_command(plan_site) == printed(steps) })
}

test "warnings about pasted ids come before those about misspellings" with scenarios {
  declared = """
    job.backup \{
      command = "dump server-3 && check server-3"
      host = "server-3.internal"
      hour = 3
    }
    """
  inventory = """
    last_id 3

    job.backup @job-1 \{
      command = "dump server-3 && check server-3"
      host = "server-3.internal"
      hour = 2
    }

    server.db @server-3 \{}
    """
  list = "job.huor"
  steps = """
    # 0 to add, 1 to change in place, 0 to replace and 1 to remove, in 2 steps.
    # Warning: job.backup.command has server-3 as plain text, and that server.db is deleted below.
    # Warning: job.backup.host has server-3 as plain text, and that server.db is deleted below.
    # Warning: job.hour is changed in place, and the fixed list has job.huor, which nothing uses.
    for inventory e3a8b9b9718d113a2b62439b06e350b8

    # Change job.backup in place.
    update job.backup @job-1 \{
      hour = 3  # was 2
    }

    # Remove server.db, which is no longer declared.
    delete server.db @server-3

    end
    """

  with_files(declared, inventory, list, () => { expect run_command(plan_site) == printed(steps) })
}
