// Changes that meet a kill, a power cut or a disk error.
import server/scenarios { check_all_or_nothing, run_command, write_file }
import ../main {
  in_doubt_advice, output_header, removal_in_doubt_advice, running, stopped, with_database,
}

test "whatever fails, a database is made whole or not at all" with scenarios {
  with_database(:two_readings, () => check_all_or_nothing("create other", reads: ["search other"]))
}

test "whatever fails, an insert and its mapping are stored whole or not at all" with scenarios {
  with_database(:two_readings, () => {
    write_file("more.csv", run_command("sample 60").stdout)
    check_all_or_nothing("insert db more.csv", reads: ["search db", "bands db", "check db"])
  })
}

test "whatever fails, an insert that reuses pages keeps every reading covered" with scenarios {
  with_database(:free_pages, () => {
    reads: List<Text> = ["search db --power ..1000 --plan mapping", "bands db", "check db"]
    check_all_or_nothing("insert db more.csv", reads: reads)
  })
}

test "a failed insert says so if its batch may be stored" with scenarios {
  with_database(:two_readings, () => {
    outcome = simulate(only: [:error], () => run_command("insert db two.csv"))
    is_stored = run_command("check db").stdout.starts_with("ok: 4 readings")
    if outcome.exit_code == 5 {
      expect outcome.stderr.contains(in_doubt_advice)
    } else {
      expect outcome.exit_code == if is_stored { 0 } else { 3 }
    }
  })
}

test "whatever fails, a removal and its mapping are stored whole or not at all" with scenarios {
  with_database(:free_pages, () => {
    reads: List<Text> = ["search db --plan mapping", "bands db", "check db"]
    check_all_or_nothing("remove db --id 40..", reads: reads)
  })
}

test "a failed removal says so if it may have happened, and frees no id" with scenarios {
  with_database(:two_readings, () => {
    outcome = simulate(only: [:error], () => run_command("remove db --id 2"))
    is_removed = run_command("check db").stdout.starts_with("ok: 1 reading ")
    if outcome.exit_code == 5 {
      expect outcome.stderr.contains(removal_in_doubt_advice)
    } else {
      expect outcome.exit_code == if is_removed { 0 } else { 3 }
    }

    expect run_command("insert db two.csv").exit_code == 0
    expect run_command("search db --id 3..").stdout == "{output_header}3,{running}4,{stopped}"
  })
}
