// Inserting with `--skip-bad`, and naming the skipped rows whatever fails.
import server/scenarios { CommandResult, remove_file, run_command, write_file }
import ../fixtures { exact_number, wrong_width }
import ../main {
  both_files, cut_short, failure, input_header, in_doubt_advice, running, with_database,
}

const torn_batch = "{input_header}A03,20\n{running}"
const torn_notice = "gust: skipped line 2: {wrong_width}\n"

fn names_torn_row(outcome: CommandResult) -> Bool {
  outcome.stderr.starts_with(torn_notice) or outcome.stdout.starts_with(torn_notice)
}

test "--skip-bad stores the good rows, and names and counts the others" with scenarios {
  with_database(:empty, () => {
    day = """
      turbine,time,speed,power
      T01,2026-12-01T00:00:00Z,8.2,2178.4
      T02,2026-12-01T00:00:00Z,,2350
      T03,2026-12-01T00:0
      T04,2026-12-01T00:00:00Z,9,0
      T05,2026-12-01T00:00:00Z,9.1,3100.0005
      T06,2026-12-01T00:00:00Z,9,3000,7
      T07,2026-12-01T01:00:00+01:00,9.5,-12

      """
    write_file("day.csv", day)
    expect run_command("insert db --skip-bad day.csv") == CommandResult {
      stdout: "inserted 3 readings, 3 in all, 4 skipped\n",
      stderr: """
        gust: skipped line 3: speed: is empty, but {exact_number}
        gust: skipped line 4: {wrong_width}
        gust: skipped line 6: power: {exact_number}
        gust: skipped line 7: {wrong_width}

        """,
    }

    first = "{input_header}T01,2026-12-01T00:10:00Z,8.4,2350\n"
    expect run_command("insert db", input: "{first}T02,2026-12-01T00:10:00Z,8.3,NaN\n")
      == failure(1, "power: {exact_number}, on line 3")

    noted = """
      note,power,speed,time,turbine,note
      "two
      lines",2350,8.4,2026-12-01T00:10:00Z,T01,

      ,2200,8.3,2026-12-01T00:10:00Z,,
      ,2200,8.3,2026-02-30T00:10:00Z,T02,

      """
    expect run_command("insert db --skip-bad", input: noted.replace("\n", "\r\n"))
      == CommandResult {
        stdout: "inserted 1 reading, 4 in all, 2 skipped\n",
        stderr: """
          gust: skipped line 5: turbine: must be 1 to 64 bytes long
          gust: skipped line 6: time: must be a date and time, such as 2026-01-02T03:04:05Z

          """,
      }

    clean = "{input_header}T02,2026-12-01T00:20:00Z,11.1,5509.32\n"
    expect run_command("insert db --skip-bad", input: clean)
      == CommandResult { stdout: "inserted 1 reading, 5 in all, 0 skipped\n" }
    expect run_command("insert db - --skip-bad", input: input_header)
      == CommandResult { stdout: "inserted 0 readings, 5 in all, 0 skipped\n" }
    expect run_command("search db").stdout == """
      id,turbine,time,speed,power
      1,T01,2026-12-01T00:00:00Z,8.200,2178.400
      2,T04,2026-12-01T00:00:00Z,9.000,0.000
      3,T07,2026-12-01T00:00:00Z,9.500,-12.000
      4,T01,2026-12-01T00:10:00Z,8.400,2350.000
      5,T02,2026-12-01T00:20:00Z,11.100,5509.320

      """
  })
}

test "--skip-bad still refuses a batch that can't be trusted, and names no row" with scenarios {
  with_database(:two_readings, () => {
    before = both_files()
    row = "T01,2026-12-01T00:20:00Z,8.2,2178.4\n"
    open_quote = "\"T02,2026-12-01T00:20:00Z,8.3,2200\nT03,2026-12-01T00:20:00Z,8.4,2350\n"
    new_format = "T01,01/12/2026 00:20,8.2,2178.4\nT02,01/12/2026 00:20,8.3,2200\n"
    for (input, complaint) in [
      (input_header + new_format, "line 2"),
      (input_header + row + open_quote, "quote"),
      ("{input_header}{row}T02\r,\n", "CR"),
      ("{input_header}{row}T02,2026-12-01T00:2", cut_short),
      ("turbine,time,speed\n", "power: there's no column"),
      ("turbine,time,speed,power,power\n{row}", "same name"),
      ("", "turbine: there's no column"),
    ] {
      refused = run_command("insert db --skip-bad", input: input)
      expect refused == run_command("insert db", input: input)
      expect refused.exit_code == 1 and refused.stderr.contains(complaint)
    }

    expect run_command("insert db --skip-bad", input: concat([input_header, row, [0xff, '\n']]))
      == failure(1, "the input isn't UTF-8")
    expect both_files() == before
  })
}

test "--skip-bad refuses a second header that differs, and skips one that doesn't" with scenarios {
  with_database(:empty, () => {
    insert = "insert db --skip-bad"
    first = "{input_header}T1,2026-01-01T00:00:00Z,5,100\n"
    other_header = "is a header that differs from the first"

    swapped = "{first}turbine,time,power,speed\nT2,2026-01-01T00:00:00Z,2000,8\n"
    expect run_command(insert, input: swapped) == failure(1, "line 3 {other_header}")

    repeated = "{first}\u{feff}Turbine, time,speed,POWER\r\nT2,2026-01-01T00:00:00Z,8,2000\r\n"
    expect run_command(insert, input: repeated) == CommandResult {
      stdout: "inserted 2 readings, 2 in all, 1 skipped\n",
      stderr: "gust: skipped line 3: time: must be a date and time, such as 2026-01-02T03:04:05Z\n",
    }

    wider = """
      turbine,time,speed,power
      T1,2026-01-01T00:10:00Z,,110
      T2,2026-01-01T00:10:00Z,8.1,2050
      \u{feff}Power, Speed,time,turbine,note
      2100,8.2,2026-01-01T00:10:00Z,T3,ok

      """
    expect run_command(insert, input: wider) == failure(1, "line 4 {other_header}")

    // A good row is never a header.
    named = """
      turbine,time,speed,power,a,b,c,d
      T3,2026-01-01T00:10:00Z,8.2,2100,power,speed,time,turbine

      """
    expect run_command(insert, input: named)
      == CommandResult { stdout: "inserted 1 reading, 3 in all, 0 skipped\n" }
    expect run_command("search db").stdout == """
      id,turbine,time,speed,power
      1,T1,2026-01-01T00:00:00Z,5.000,100.000
      2,T2,2026-01-01T00:00:00Z,8.000,2000.000
      3,T3,2026-01-01T00:10:00Z,8.200,2100.000

      """
  })
}

// A file with no final newline was joined to another, so the cell is "2350turbine".
test "a row with only some of the column names is skipped, and isn't a header" with scenarios {
  with_database(:empty, () => {
    joined = """
      turbine,time,speed,power
      T01,2027-01-05T00:00:00Z,8.2,2178.4
      T02,2027-01-05T00:00:00Z,8.4,2350turbine,time,speed,power
      T03,2027-01-05T00:00:00Z,9,0
      T04,2027-01-05T00:00:00Z,11.1,5509.32

      """
    expect run_command("insert db --skip-bad", input: joined) == CommandResult {
      stdout: "inserted 3 readings, 3 in all, 1 skipped\n",
      stderr: "gust: skipped line 3: {wrong_width}\n",
    }

    expect run_command("search db --power ..0 --count --plan scan").stdout == """
      plan: scan (estimated 1 page by mapping, 1 page by scan)
      speeds: ..
      matches: 1 (0 from the exception list)
      read: 3 rows in 1 page
      wasted: 2 rows, and 0 pages with no match

      """
    summary = "3 readings in 1 page, 3 bands, 0 exceptions in 0 pages\n"
    expect run_command("check db") == CommandResult { stdout: "ok: {summary}" }
    expect run_command("bands db").stdout == """
      power                     rows  exceptions  speeds
      ..-0.001                     0           0  none
      0.000..5509.320              3           0  8.200..11.100
      5509.321..                   0           0  none
      {summary}
      """
  })
}

test "a missing or damaged database is reported after the skipped rows" with scenarios {
  with_database(:two_readings, () => {
    remove_file("db/gust.manifest")
    (folder, exit_code, complaint) = each(
      ("other", 1, "that folder has no database"),
      ("db", 4, "the database is damaged: the manifest is missing"),
    )
    expect run_command("insert {folder} --skip-bad", input: torn_batch)
      == CommandResult { exit_code, stderr: "{torn_notice}gust: {complaint}\n" }
  })
}

test "whatever fails, no receipt is printed without naming the skipped rows" with scenarios {
  with_database(:two_readings, () => {
    write_file("torn.csv", torn_batch)
    outcome = simulate(only: [:error], () => run_command("insert db --skip-bad torn.csv"))
    is_stored = run_command("check db").stdout.starts_with("ok: 3 readings")
    printed = outcome.stderr + outcome.stdout
    if outcome.exit_code == 5 {
      expect printed.contains(in_doubt_advice)
    } else if is_stored {
      // If both streams fail after the names, the receipt is lost.
      receipt = "inserted 1 reading, 3 in all, 1 skipped"
      is_whole = names_torn_row(outcome) and printed.contains(receipt)
      expect outcome.exit_code == 0 and (is_whole or printed == torn_notice)
    } else {
      expect outcome.exit_code == 3 and not printed.contains("inserted")
    }
  })
}

test "even after a kill, a batch is only stored if its skipped rows were named" with scenarios {
  with_database(:two_readings, () => {
    write_file("torn.csv", torn_batch)
    outcome = simulate(() => run_command("insert db --skip-bad torn.csv"))
    expect names_torn_row(outcome) or run_command("check db").stdout.starts_with("ok: 2 readings")
  })
}

test "if neither stream takes the skipped rows, nothing is stored" with scenarios {
  with_database(:two_readings, () => {
    write_file("torn.csv", torn_batch)
    before = both_files()
    faults =
      "error(Stderr.write, 1, failed(other)), error(Stdout.write_unbuffered, 1, failed(other))"
    outcome =
      simulate(only: [:error], replay: faults, () => run_command("insert db --skip-bad torn.csv"))
    expect outcome.exit_code == 3 and outcome.stdout == "" and both_files() == before
  })
}

test "an insert that's in doubt names its skipped rows" with scenarios {
  with_database(:two_readings, () => {
    write_file("torn.csv", torn_batch)
    in_the_manifest = "cut_short(file_write, 2)"
    outcome = simulate(replay: in_the_manifest, () => run_command("insert db --skip-bad torn.csv"))
    expect outcome.exit_code == 5 and outcome.stderr.starts_with(torn_notice)
  })
}
