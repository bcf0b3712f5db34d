// Searching, and the report on a search.
import server/scenarios { CommandResult, run_command }
import ../main { both_files, numbers_at, output_header, running, stopped, with_database }

test "a search reports its plan, its matches and its wasted reads" with scenarios {
  with_database(:two_readings, () => {
    report = """
      plan: mapping (estimated 1 page by mapping, 1 page by scan)
      speeds: 9.400..9.500
      matches: 1 (0 from the exception list)
      read: 2 rows in 1 page
      wasted: 1 row, and 0 pages with no match

      """
    expect run_command("search db --power -20..0")
      == CommandResult { stdout: "{output_header}2,{stopped}", stderr: report }
    expect run_command("search db --power 4100 --count") == CommandResult { stdout: report }
    expect run_command("search db --speed 9.5..").stdout == "{output_header}1,{running}"
    expect run_command("search db --power 9000..").stderr.contains("read: 0 rows in 0 pages")
    expect run_command("search db --power 9000.. --plan scan").stderr
      .contains("wasted: 2 rows, and 1 page with no match")
    expect run_command("search db --power 5..1").exit_code == 2
  })
}

test "the exception list's rows and pages are among the wasted reads" with scenarios {
  with_database(:branches, () => {
    expect run_command("search db --power 101..103 --count").stdout == """
      plan: mapping (estimated 5 pages by mapping, 27 pages by scan)
      speeds: 96.000..104.000
      matches: 3 (0 from the exception list)
      read: 26 rows in 5 pages
      wasted: 23 rows, and 1 page with no match

      """
  })
}

test "a search scans just when the mapping is estimated to read more pages" with scenarios {
  with_database(:branches, () => {
    (arguments, sign, plan) = each(
      ("--power 100..120", -1, "mapping"),
      ("--power 400.. --speed 400..", 0, "mapping"),
      ("--power 0..300", 1, "scan"),
      ("--speed 100..120", 1, "scan"),
    )

    report = run_command("search db {arguments} --count").stdout
    [by_mapping, by_scan] = numbers_at("plan:", report) else panic("there are two estimates")
    expect (by_mapping - by_scan).sign() == sign and report.starts_with("plan: {plan} ")
    expect numbers_at("read:", report)[1] == min(by_mapping, by_scan)

    for (forced, pages) in [("mapping", by_mapping), ("scan", by_scan)] {
      overruled = run_command("search db {arguments} --count --plan {forced}").stdout
      expect overruled.starts_with("plan: {forced} ") and numbers_at("read:", overruled)[1] == pages
    }
  })
}

test "a search picks readings by turbine, time and id" with scenarios {
  with_database(:three_days, () => {
    day = "--since 2026-12-01 --before 2026-12-02T01:00:00+01:00"
    idle = "4,T07,2026-12-01T00:00:00Z,9.500,-12.000\n"
    expect run_command("search db --turbine T07 --turbine T01 {day}").stdout
      == "{output_header}3,T01,2026-12-01T00:00:00Z,8.400,2350.000\n{idle}"
    expect run_command("search db --id 3..4 --power ..0").stdout == output_header + idle

    unknown = run_command("search db --turbine T99")
    expect unknown.exit_code == 0 and unknown.stdout == output_header
  })
}

test "turbine, time and id change neither the plan nor the reads, but add waste" with scenarios {
  with_database(:branches, () => {
    command = "search db --count {each("--power 101..103", "--speed 101..103")}"
    (narrower, matches) = each(
      ("--id 103", 1),
      ("--turbine A02", 0),
      ("--since 1970-01-01", 3),
      ("--before 1970-01-01", 0),
    )
    plain = run_command(command).stdout
    report = run_command("{command} {narrower}").stdout
    expect report.lines()[..2] == plain.lines()[..2]
    expect numbers_at("read:", report) == numbers_at("read:", plain)
    expect numbers_at("matches:", report) == [matches]
    expect numbers_at("wasted:", report)[0] == numbers_at("read:", report)[0] - matches
  })
}

test "a search changes neither file, however much it wastes" with scenarios {
  with_database(:branches, () => {
    before = both_files()
    expect run_command("search db --power 101 --plan {each("mapping", "scan")}").exit_code == 0
    expect both_files() == before
  })
}

test "a malformed selection is refused" with scenarios {
  with_database(:two_readings, () => {
    command = each("search", "remove")
    for (arguments, complaint) in [
      ("--since yesterday", "--since must be a time"),
      ("--since 2026-12-01T00:00:00", "--since must be a time"),
      ("--before 2026-02-30", "--before must be a time"),
      ("--since 2026-12-02 --before 2026-12-01", "earlier than --before"),
      ("--since 2026-12-01 --before 2026-12-01T01:00:00+01:00", "earlier than --before"),
      ("--id 1.5", "--id must be N"),
      ("--id 2..1", "--id must be N"),
      ("--turbine=", "--turbine must be 1 to 64 bytes"),
      ("--turbine A01 --turbine {"x".repeat(65)}", "--turbine must be 1 to 64 bytes"),
    ] {
      refused = run_command("{command} db {arguments}")
      expect refused.exit_code == 2 and refused.stdout == "" and refused.stderr.contains(complaint)
    }
  })
}
