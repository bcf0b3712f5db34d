// These tests run the real command on a simulated machine.
import codec
import server/scenarios {
  CommandResult, check_all_or_nothing, check_concurrent, main_host, read_file_bytes, remove_file,
  run_command, write_file,
}
import sim
import ./fixtures { as_csv, between, line_with_outliers }

const input_header = "turbine,time,speed,power\n"
const output_header = "id,turbine,time,speed,power\n"
const running = "A01,2027-01-01T00:00:00Z,9.500,4100.000\n"
const stopped = "A02,2027-01-01T00:00:00Z,9.400,-12.000\n"

const three_days = """
  turbine,time,speed,power
  T01,2026-11-30T23:50:00Z,8.2,2178.4
  T07,2026-11-30T23:50:00Z,9,0
  T01,2026-12-01T00:00:00Z,8.4,2350
  T07,2026-12-01T01:00:00+01:00,9.5,-12
  T070,2026-12-01T12:00:00Z,10,0
  T07,2026-12-02T00:00:00Z,11.1,5509.32
  T07,2026-12-02T00:00:00Z,11.1,5509.32

  """

// What a test's database starts with.
type Start =
  | empty
  | two_readings  // one running turbine and one stopped one, which are also in two.csv
  | three_days    // seven readings, on both sides of a midnight
  | branches      // enough for both trees to have branches, and also in outliers.csv
  | free_pages    // pages to reuse, and in more.csv a batch that adds exceptions and changes bands

// Runs the scene on a machine that has a database in the folder db.
fn with_database(start: Start, scene: fn()) {
  scenarios.run(main, autostart: false, () => {
    start.set_up()
    scene()
  })
}

fn Start.set_up(self) {
  match self {
    :empty => expect run_command("create db") == CommandResult {}
    :two_readings => {
      write_file("two.csv", input_header + running + stopped)
      expect run_command("create db --page-size 256") == CommandResult {}
      expect run_command("insert db two.csv")
        == CommandResult { stdout: "inserted 2 readings, 2 in all\n" }
    }
    :three_days => {
      Start.empty.set_up()
      expect run_command("insert db", input: three_days).stdout == "inserted 7 readings, 7 in all\n"
    }
    :branches => {
      write_file("outliers.csv", as_csv(line_with_outliers()))
      expect run_command("create db --page-size 256") == CommandResult {}
      expect run_command("insert db outliers.csv").exit_code == 0
    }
    :free_pages => {
      Start.two_readings.set_up()
      expect run_command("insert db", input: run_command("sample 150").stdout).exit_code == 0
      expect run_command("insert db two.csv").exit_code == 0
      curtailed = "A03,2027-01-01T00:00:00Z,16,1000\n".repeat(6)
      write_file("more.csv", "{input_header}{curtailed}A04,2027-01-01T00:00:00Z,1,8000\n")
    }
  }
}

fn failure(exit_code: Int, message: Str) -> CommandResult {
  CommandResult { exit_code, stderr: "gust: {message}\n" }
}

test "readings come back in the order that they were inserted" with scenarios {
  with_database(:two_readings, () => {
    expect run_command("insert db", input: input_header + running).stdout
      == "inserted 1 reading, 3 in all\n"
    expect run_command("insert db -", input: input_header).stdout
      == "inserted 0 readings, 3 in all\n"
    expect run_command("search db").stdout == "{output_header}1,{running}2,{stopped}3,{running}"
  })
}

test "a time is cut to nine places, and a leap second is the second after it" with scenarios {
  with_database(:two_readings, () => {
    (given, stored) = each(
      ("2026-01-01T00:00:00.1234567899Z", "2026-01-01T00:00:00.123456789Z"),
      ("2016-12-31T23:59:60Z", "2017-01-01T00:00:00Z"),
    )
    expect run_command("insert db", input: "{input_header}A03,{given},9,0\n").exit_code == 0
    expect run_command("search db --power 0").stdout
      == "{output_header}3,A03,{stored},9.000,0.000\n"
  })
}

test "a sample depends only on its seed, and can be inserted" with scenarios {
  with_database(:two_readings, () => {
    made_up = run_command("sample 30 --seed 2").stdout
    expect made_up == run_command("sample 30 --seed 2").stdout
    expect made_up != run_command("sample 30").stdout
    expect run_command("insert db", input: made_up).stdout == "inserted 30 readings, 32 in all\n"
  })
}

test "a search reports its plan, its matches and its wasted reads" with scenarios {
  with_database(:two_readings, () => {
    report = """
      plan: mapping (estimated 1 page by mapping, 1 page by scan)
      speeds: 9.400..9.500
      matches: 1 (0 from the exception list)
      read: 2 rows in 1 page
      wasted: 1 row, and 0 pages with no match

      """
    expect run_command("search db --power -20..0")
      == CommandResult { stdout: "{output_header}2,{stopped}", stderr: report }
    expect run_command("search db --power 4100 --count") == CommandResult { stdout: report }
    expect run_command("search db --speed 9.5..").stdout == "{output_header}1,{running}"
    expect run_command("search db --power 9000..").stderr.contains("read: 0 rows in 0 pages")
    expect run_command("search db --power 9000.. --plan scan").stderr
      .contains("wasted: 2 rows, and 1 page with no match")
    expect run_command("search db --power 5..1").exit_code == 2
  })
}

test "the exception list's rows and pages are among the wasted reads" with scenarios {
  with_database(:branches, () => {
    expect run_command("search db --power 101..103 --count").stdout == """
      plan: mapping (estimated 5 pages by mapping, 27 pages by scan)
      speeds: 96.000..104.000
      matches: 3 (0 from the exception list)
      read: 26 rows in 5 pages
      wasted: 23 rows, and 1 page with no match

      """
  })
}

// The numbers on the report's line that has this label.
fn numbers_at(label: Str, report: Str) -> List<Int> {
  line = report.lines().first_where(line => line.starts_with(label)) else panic("no {label} line")
  line.words().filter_map(word => word.to_int())
}

test "a search scans just when the mapping is estimated to read more pages" with scenarios {
  with_database(:branches, () => {
    (arguments, sign, plan) = each(
      ("--power 100..120", -1, "mapping"),
      ("--power 400.. --speed 400..", 0, "mapping"),
      ("--power 0..300", 1, "scan"),
      ("--speed 100..120", 1, "scan"),
    )

    report = run_command("search db {arguments} --count").stdout
    [by_mapping, by_scan] = numbers_at("plan:", report) else panic("there are two estimates")
    expect (by_mapping - by_scan).sign() == sign and report.starts_with("plan: {plan} ")
    expect numbers_at("read:", report)[1] == min(by_mapping, by_scan)

    for (forced, pages) in [("mapping", by_mapping), ("scan", by_scan)] {
      overruled = run_command("search db {arguments} --count --plan {forced}").stdout
      expect overruled.starts_with("plan: {forced} ") and numbers_at("read:", overruled)[1] == pages
    }
  })
}

test "a search picks readings by turbine, time and id" with scenarios {
  with_database(:three_days, () => {
    day = "--since 2026-12-01 --before 2026-12-02T01:00:00+01:00"
    idle = "4,T07,2026-12-01T00:00:00Z,9.500,-12.000\n"
    expect run_command("search db --turbine T07 --turbine T01 {day}").stdout
      == "{output_header}3,T01,2026-12-01T00:00:00Z,8.400,2350.000\n{idle}"
    expect run_command("search db --id 3..4 --power ..0").stdout == output_header + idle

    unknown = run_command("search db --turbine T99")
    expect unknown.exit_code == 0 and unknown.stdout == output_header
  })
}

test "turbine, time and id change neither the plan nor the reads, but add waste" with scenarios {
  with_database(:branches, () => {
    command = "search db --count {each("--power 101..103", "--speed 101..103")}"
    (narrower, matches) = each(
      ("--id 103", 1),
      ("--turbine A02", 0),
      ("--since 1970-01-01", 3),
      ("--before 1970-01-01", 0),
    )
    plain = run_command(command).stdout
    report = run_command("{command} {narrower}").stdout
    expect report.lines()[..2] == plain.lines()[..2]
    expect numbers_at("read:", report) == numbers_at("read:", plain)
    expect numbers_at("matches:", report) == [matches]
    expect numbers_at("wasted:", report)[0] == numbers_at("read:", report)[0] - matches
  })
}

test "a malformed selection is refused" with scenarios {
  with_database(:two_readings, () => {
    command = each("search", "remove")
    for (arguments, complaint) in [
      ("--since yesterday", "--since must be a time"),
      ("--since 2026-12-01T00:00:00", "--since must be a time"),
      ("--before 2026-02-30", "--before must be a time"),
      ("--since 2026-12-02 --before 2026-12-01", "earlier than --before"),
      ("--since 2026-12-01 --before 2026-12-01T01:00:00+01:00", "earlier than --before"),
      ("--id 1.5", "--id must be N"),
      ("--id 2..1", "--id must be N"),
      ("--turbine=", "--turbine must be 1 to 64 bytes"),
      ("--turbine A01 --turbine {"x".repeat(65)}", "--turbine must be 1 to 64 bytes"),
    ] {
      refused = run_command("{command} db {arguments}")
      expect refused.exit_code == 2 and refused.stdout == "" and refused.stderr.contains(complaint)
    }
  })
}

test "a removal takes what's selected, and the other readings keep their ids" with scenarios {
  with_database(:three_days, () => {
    expect run_command("remove db --id 7..")
      == CommandResult { stdout: "removed 1 reading, 6 left\n" }
    idle = "remove db --turbine T07 --power ..0 --speed 6..20"
    expect run_command(idle) == CommandResult { stdout: "removed 2 readings, 4 left\n" }
    expect run_command(idle) == CommandResult { stdout: "removed 0 readings, 4 left\n" }
    expect run_command("insert db", input: "{input_header}T07,2026-12-01T00:00:00Z,9.5,3440.5\n")
      == CommandResult { stdout: "inserted 1 reading, 5 in all\n" }
    expect run_command("search db").stdout == """
      id,turbine,time,speed,power
      1,T01,2026-11-30T23:50:00Z,8.200,2178.400
      3,T01,2026-12-01T00:00:00Z,8.400,2350.000
      5,T070,2026-12-01T12:00:00Z,10.000,0.000
      6,T07,2026-12-02T00:00:00Z,11.100,5509.320
      8,T07,2026-12-01T00:00:00Z,9.500,3440.500

      """
    expect run_command("remove db --turbine T01 --turbine T070 --turbine T01").stdout
      == "removed 3 readings, 2 left\n"
  })
}

test "a table that's emptied stays usable" with scenarios {
  with_database(:branches, () => {
    for count in [300, 0] {
      expect run_command("remove db --id 1..").stdout == "removed {count} readings, 0 left\n"
    }

    expect run_command("check db").stdout
      == "ok: 0 readings in 0 pages, 1 band, 0 exceptions in 0 pages\n"
    expect run_command("search db").stdout == output_header
    expect run_command("insert db", input: input_header + running).stdout
      == "inserted 1 reading, 1 in all\n"
    expect run_command("search db").stdout == "{output_header}301,{running}"
  })
}

test "a removal that may be a slip is refused, though a search allows it" with scenarios {
  with_database(:two_readings, () => {
    before = both_files()
    for arguments in [
      "db",
      "db --power ..",
      "db --speed .. --turbine A01",
      "db --id .. --power 0..",
      "db --id 1 --power ..",
      "db --power 0 --power 0..",
      "db --speed 9.. --speed=9..",
      "db --id 1 --id 2",
      "db --since 2028-01-01 --since 2026-01-01",
      "db --before 2026-01-01 --before 2028-01-01",
      "db --id 1 --count",
      "db --id 1 --plan scan",
    ] {
      expect run_command("search {arguments}").exit_code == 0
      refused = run_command("remove {arguments}")
      expect refused.exit_code == 2 and refused.stdout == "" and both_files() == before
    }
  })
}

// The database of `:two_readings`, as it was saved by the last build that had no removals.
const old_manifest = "Q3L+1YR8SoF7O59l6YK4Lrtj4MAJ1oHTVaMF+wx8Sq+ZM5216UkuLi0xMi4wMDEAAGAAUS0x"
  + "Mi4wMDAuLjQxMDAuMDAwAAJhTDkuNDAwLi45LjUwMARKNDEwMC4wMDEuLgAAYACCuC67Y4Q5"
  + "BS8+r5mH8YMre4er/PoAG9mIiysYNAECTDkuNDAwLi45LjUwMMAAvBkAAQ=="

const old_page = "wR3rogXYXQC80L/YxgnWAhm4JENBMDJiG4DsNmsAOd8uARkcJUNBMDFiG4DsNmsAGqCPPg=="

test "a database from before there were removals carries on from its last id" with scenarios {
  with_database(:two_readings, () => {
    var page = codec.from_base64(old_page) else panic("it's base64")
    page.grow_to(256, 0)
    write_file("db/gust.pages", page)
    write_file("db/gust.manifest", codec.from_base64(old_manifest) else panic("it's base64"))

    expect run_command("remove db --id 2").stdout == "removed 1 reading, 1 left\n"
    expect run_command("insert db two.csv").stdout == "inserted 2 readings, 3 in all\n"
    expect run_command("search db").stdout == "{output_header}1,{running}3,{running}4,{stopped}"
  })
}

test "bands and check describe the database" with scenarios {
  with_database(:two_readings, () => {
    summary = "2 readings in 1 page, 3 bands, 0 exceptions in 0 pages\n"
    expect run_command("check db") == CommandResult { stdout: "ok: {summary}" }
    expect run_command("bands db").stdout == """
      power                     rows  exceptions  speeds
      ..-12.001                    0           0  none
      -12.000..4100.000            2           0  9.400..9.500
      4100.001..                   0           0  none
      {summary}
      """
  })
}

test "one bad line refuses the whole batch" with scenarios {
  with_database(:two_readings, () => {
    refused = run_command("insert db", input: "{input_header}{running}A03,noon,1,1\n")
    expect refused.exit_code == 1 and refused.stderr.contains("line 3")
    expect run_command("insert db", input: "{input_header}{running}\"A03\n").exit_code == 1
    expect run_command("insert db", input: [0xff, '\n']) == failure(1, "the input isn't UTF-8")
    expect run_command("search db").stdout == "{output_header}1,{running}2,{stopped}"
  })
}

const cut_short = "the last line has no newline, so the input may have been cut short"

test "a batch that's cut short is refused, and can be sent again" with scenarios {
  with_database(:empty, () => {
    start = "{input_header}T01,2026-01-01T00:00:00Z,8.2,2178.4\nT02,2026-01-01"
    write_file("cut.csv", "{start}T00:00:00Z,11.1,550")
    write_file("whole.csv", "{start}T00:00:00Z,11.1,5509.32\n")
    expect run_command("insert db cut.csv") == failure(1, cut_short)
    for input in ["{start}T00:00:00Z,11.1,5509.32", "turbine,time,speed,power", start] {
      expect run_command("insert db", input: input) == failure(1, cut_short)
    }

    expect run_command("insert db whole.csv")
      == CommandResult { stdout: "inserted 2 readings, 2 in all\n" }
    more = """
      turbine,time,speed,power
      T01,2026-01-01T00:00:00Z,8.2,2178.4
      T03,2016-12-31T23:59:60Z,9,0
      T04,2026-01-01T00:00:00.1234567899Z,2.5,-12

      """
    expect run_command("insert db", input: more.replace("\n", "\r\n"))
      == CommandResult { stdout: "inserted 3 readings, 5 in all\n" }
    expect run_command("search db").stdout == """
      id,turbine,time,speed,power
      1,T01,2026-01-01T00:00:00Z,8.200,2178.400
      2,T02,2026-01-01T00:00:00Z,11.100,5509.320
      3,T01,2026-01-01T00:00:00Z,8.200,2178.400
      4,T03,2017-01-01T00:00:00Z,9.000,0.000
      5,T04,2026-01-01T00:00:00.123456789Z,2.500,-12.000

      """
  })
}

test "wherever a batch is cut, it gives whole readings or changes nothing" with scenarios {
  with_database(:two_readings, () => {
    rows = ["Ø1,2027-01-01T00:00:00Z,1.000,1.250\n", "\"A,2\",2027-01-01T00:00:00Z,1.000,-1.500\n"]
    batch = "\u{feff}{input_header}{rows[0]}{rows[1]}".replace("\n", each("\n", "\r\n"))
    is_from_file = each(true, false)
    for size in 1..=batch.size {
      cut = batch.bytes[..size]
      write_file("cut.csv", cut)
      before = both_files()
      outcome = if is_from_file {
        run_command("insert db cut.csv")
      } else {
        run_command("insert db", input: cut)
      }

      if cut.ends_with("\n") {
        expect outcome.exit_code == 0
      } else {
        expect outcome == failure(1, cut_short) and both_files() == before
      }
    }

    expect run_command("search db --speed 1").stdout
      == "{output_header}3,{rows[0]}4,{rows[0]}5,{rows[1]}"
  })
}

test "a missing newline is reported, whatever else is wrong" (rest: List<u8>) with scenarios {
  with_database(:two_readings, () => {
    input = concat([each("", input_header + running), rest, [each(u8(0xff), '0', '\r', ' ')]])
    expect run_command("insert db", input: input) == failure(1, cut_short)
  })
}

test "empty input is refused for having no header" with scenarios {
  with_database(:two_readings, () => {
    expect run_command("insert db", input: "")
      == failure(1, "turbine: there's no column with this name, on line 1")
  })
}

const wrong_width = "a row has a different number of cells than the header"
const exact_number = "must be a number with at most 3 decimal places"

test "--skip-bad stores the good rows, and names and counts the others" with scenarios {
  with_database(:empty, () => {
    day = """
      turbine,time,speed,power
      T01,2026-12-01T00:00:00Z,8.2,2178.4
      T02,2026-12-01T00:00:00Z,,2350
      T03,2026-12-01T00:0
      T04,2026-12-01T00:00:00Z,9,0
      T05,2026-12-01T00:00:00Z,9.1,3100.0005
      T06,2026-12-01T00:00:00Z,9,3000,7
      T07,2026-12-01T01:00:00+01:00,9.5,-12

      """
    write_file("day.csv", day)
    expect run_command("insert db --skip-bad day.csv") == CommandResult {
      stdout: "inserted 3 readings, 3 in all, 4 skipped\n",
      stderr: """
        gust: skipped line 3: speed: is empty, but {exact_number}
        gust: skipped line 4: {wrong_width}
        gust: skipped line 6: power: {exact_number}
        gust: skipped line 7: {wrong_width}

        """,
    }

    first = "{input_header}T01,2026-12-01T00:10:00Z,8.4,2350\n"
    expect run_command("insert db", input: "{first}T02,2026-12-01T00:10:00Z,8.3,NaN\n")
      == failure(1, "power: {exact_number}, on line 3")

    noted = """
      note,power,speed,time,turbine,note
      "two
      lines",2350,8.4,2026-12-01T00:10:00Z,T01,

      ,2200,8.3,2026-12-01T00:10:00Z,,
      ,2200,8.3,2026-02-30T00:10:00Z,T02,

      """
    expect run_command("insert db --skip-bad", input: noted.replace("\n", "\r\n"))
      == CommandResult {
        stdout: "inserted 1 reading, 4 in all, 2 skipped\n",
        stderr: """
          gust: skipped line 5: turbine: must be 1 to 64 bytes long
          gust: skipped line 6: time: must be a date and time, such as 2026-01-02T03:04:05Z

          """,
      }

    clean = "{input_header}T02,2026-12-01T00:20:00Z,11.1,5509.32\n"
    expect run_command("insert db --skip-bad", input: clean)
      == CommandResult { stdout: "inserted 1 reading, 5 in all, 0 skipped\n" }
    expect run_command("insert db - --skip-bad", input: input_header)
      == CommandResult { stdout: "inserted 0 readings, 5 in all, 0 skipped\n" }
    expect run_command("search db").stdout == """
      id,turbine,time,speed,power
      1,T01,2026-12-01T00:00:00Z,8.200,2178.400
      2,T04,2026-12-01T00:00:00Z,9.000,0.000
      3,T07,2026-12-01T00:00:00Z,9.500,-12.000
      4,T01,2026-12-01T00:10:00Z,8.400,2350.000
      5,T02,2026-12-01T00:20:00Z,11.100,5509.320

      """
  })
}

test "--skip-bad still refuses a batch that can't be trusted, and names no row" with scenarios {
  with_database(:two_readings, () => {
    before = both_files()
    row = "T01,2026-12-01T00:20:00Z,8.2,2178.4\n"
    open_quote = "\"T02,2026-12-01T00:20:00Z,8.3,2200\nT03,2026-12-01T00:20:00Z,8.4,2350\n"
    new_format = "T01,01/12/2026 00:20,8.2,2178.4\nT02,01/12/2026 00:20,8.3,2200\n"
    for (input, complaint) in [
      (input_header + new_format, "line 2"),
      (input_header + row + open_quote, "quote"),
      ("{input_header}{row}T02\r,\n", "CR"),
      ("{input_header}{row}T02,2026-12-01T00:2", cut_short),
      ("turbine,time,speed\n", "power: there's no column"),
      ("turbine,time,speed,power,power\n{row}", "same name"),
      ("", "turbine: there's no column"),
    ] {
      refused = run_command("insert db --skip-bad", input: input)
      expect refused == run_command("insert db", input: input)
      expect refused.exit_code == 1 and refused.stderr.contains(complaint)
    }

    expect run_command("insert db --skip-bad", input: concat([input_header, row, [0xff, '\n']]))
      == failure(1, "the input isn't UTF-8")
    expect both_files() == before
  })
}

test "--skip-bad refuses a second header that differs, and skips one that doesn't" with scenarios {
  with_database(:empty, () => {
    insert = "insert db --skip-bad"
    first = "{input_header}T1,2026-01-01T00:00:00Z,5,100\n"
    other_header = "is a header that differs from the first"

    swapped = "{first}turbine,time,power,speed\nT2,2026-01-01T00:00:00Z,2000,8\n"
    expect run_command(insert, input: swapped) == failure(1, "line 3 {other_header}")

    repeated = "{first}\u{feff}Turbine, time,speed,POWER\r\nT2,2026-01-01T00:00:00Z,8,2000\r\n"
    expect run_command(insert, input: repeated) == CommandResult {
      stdout: "inserted 2 readings, 2 in all, 1 skipped\n",
      stderr: "gust: skipped line 3: time: must be a date and time, such as 2026-01-02T03:04:05Z\n",
    }

    wider = """
      turbine,time,speed,power
      T1,2026-01-01T00:10:00Z,,110
      T2,2026-01-01T00:10:00Z,8.1,2050
      \u{feff}Power, Speed,time,turbine,note
      2100,8.2,2026-01-01T00:10:00Z,T3,ok

      """
    expect run_command(insert, input: wider) == failure(1, "line 4 {other_header}")

    // A good row is never a header.
    named = """
      turbine,time,speed,power,a,b,c,d
      T3,2026-01-01T00:10:00Z,8.2,2100,power,speed,time,turbine

      """
    expect run_command(insert, input: named)
      == CommandResult { stdout: "inserted 1 reading, 3 in all, 0 skipped\n" }
    expect run_command("search db").stdout == """
      id,turbine,time,speed,power
      1,T1,2026-01-01T00:00:00Z,5.000,100.000
      2,T2,2026-01-01T00:00:00Z,8.000,2000.000
      3,T3,2026-01-01T00:10:00Z,8.200,2100.000

      """
  })
}

test "a speed or a power may have an exponent" with scenarios {
  with_database(:empty, () => {
    exact = """
      turbine,time,speed,power
      T1,2026-01-01T00:20:00Z,8.2e0,2.178400e+03
      T2,2026-01-01T00:20:00Z,1E1,1e3
      T3,2026-01-01T00:20:00Z,25e-1,-1.5E+01

      """
    expect run_command("insert db", input: exact)
      == CommandResult { stdout: "inserted 3 readings, 3 in all\n" }

    mixed = """
      turbine,time,speed,power
      T1,2026-01-01T00:30:00Z,1.23456e1,8000
      T2,2026-01-01T00:30:00Z,7,1e16
      T3,2026-01-01T00:30:00Z,7,1.2345e3

      """
    expect run_command("insert db --skip-bad", input: mixed) == CommandResult {
      stdout: "inserted 1 reading, 4 in all, 2 skipped\n",
      stderr: """
        gust: skipped line 2: speed: {exact_number}
        gust: skipped line 3: power: {exact_number}

        """,
    }

    expect run_command("search db").stdout == """
      id,turbine,time,speed,power
      1,T1,2026-01-01T00:20:00Z,8.200,2178.400
      2,T2,2026-01-01T00:20:00Z,10.000,1000.000
      3,T3,2026-01-01T00:20:00Z,2.500,-15.000
      4,T3,2026-01-01T00:30:00Z,7.000,1234.500

      """
  })
}

test "a database isn't made twice, or by accident" with scenarios {
  with_database(:two_readings, () => {
    expect run_command("create db") == failure(1, "that folder already has a database")
    expect run_command("insert other two.csv") == failure(1, "that folder has no database")
    expect run_command("remove other --id 1") == failure(1, "that folder has no database")
    expect run_command("search .") == failure(1, "that folder has no database")
    expect run_command("insert db none.csv") == failure(3, "\"none.csv\": no such file or folder")
    expect run_command("create other --page-size 255").exit_code == 2
  })
}

test "a damaged file is reported, and no rows are printed" with scenarios {
  with_database(:two_readings, () => {
    (name, part) = each(("db/gust.pages", "page 0"), ("db/gust.manifest", "the manifest"))
    var contents = read_file_bytes(name) else panic("the database has this file")
    contents[20] ^= 1
    write_file(name, contents)
    damaged = failure(4, "the database is damaged: {part} fails its checksum")
    expect run_command("search db") == damaged
    expect run_command("check db") == damaged
    expect run_command("insert db two.csv") == damaged
    expect run_command("remove db --id 1") == damaged
  })
}

type Damage = flipped_bit | zeroed | misplaced

fn Damage.apply(self, edit file: List<u8>, page: Int) {
  start = page * 256
  match self {
    :flipped_bit => file[start + 10] ^= 1
    :zeroed => for at in start..start + 256 { file[at] = 0 }
    :misplaced => for at in start..start + 256 { file[at] = file[(at + 256) % file.size] }
  }
}

test "check finds damage in any page, and a search reports it or is exact" with scenarios {
  with_database(:branches, () => {
    expect run_command("check db").stdout
      == "ok: 300 readings in 27 pages, 27 bands, 24 exceptions in 3 pages\n"
    intact = read_file_bytes("db/gust.pages") else panic("the database has this file")
    expect intact.size == (27 + 3) * 256

    damage = each(Damage.all)
    command = "search db --power 100..180 --plan {each("mapping", "scan")}"
    answer = run_command(command)
    var refusals = 0
    for page in 0..intact.size / 256 {
      var contents = copy intact
      damage.apply(edit contents, page)
      write_file("db/gust.pages", contents)
      reported = failure(4, "the database is damaged: page {page} fails its checksum")
      expect run_command("check db") == reported

      searched = run_command(command)
      if searched == reported { refusals += 1 } else { expect searched == answer }
    }

    expect refusals >= numbers_at("read:", answer.stderr)[1]
  })
}

test "a removal that meets damage in any page removes nothing" with scenarios {
  with_database(:branches, () => {
    intact = read_file_bytes("db/gust.pages") else panic("the database has this file")
    manifest = read_file_bytes("db/gust.manifest")
    for page in 0..intact.size / 256 {
      var contents = copy intact
      Damage.flipped_bit.apply(edit contents, page)
      write_file("db/gust.pages", contents)
      expect run_command("remove db --id 100..180")
        == failure(4, "the database is damaged: page {page} fails its checksum")
      expect read_file_bytes("db/gust.manifest") == manifest
      expect read_file_bytes("db/gust.pages") is some(pages) and pages.starts_with(contents)
    }
  })
}

test "a file that's cut short is reported, and an insert leaves it alone" with scenarios {
  with_database(:branches, () => {
    name = each("db/gust.pages", "db/gust.manifest")
    intact = read_file_bytes(name) else panic("the database has this file")
    cut = intact[..each(0, 3, 4, intact.size / 2, intact.size - 1)]
    write_file(name, cut)
    for command in [
      "check db",
      "search db --plan mapping",
      "insert db outliers.csv",
      "remove db --id 1",
    ] {
      refused = run_command(command)
      expect refused.exit_code == 4 and refused.stdout == ""
    }

    expect read_file_bytes(name) == cut
  })
}

test "a database that has lost its manifest is reported as damaged" with scenarios {
  with_database(:two_readings, () => {
    remove_file("db/gust.manifest")
    expect run_command("check db") == failure(4, "the database is damaged: the manifest is missing")
  })
}

type FileState = intact | empty | missing

fn FileState.apply(self, name: Str) {
  match self {
    :intact => {}
    :empty => write_file(name, "")
    :missing => remove_file(name)
  }
}

fn both_files() -> List<List<u8>?> {
  [read_file_bytes("db/gust.manifest"), read_file_bytes("db/gust.pages")]
}

test "a search changes neither file, however much it wastes" with scenarios {
  with_database(:branches, () => {
    before = both_files()
    expect run_command("search db --power 101 --plan {each("mapping", "scan")}").exit_code == 0
    expect both_files() == before
  })
}

test "every command agrees on whether a folder is sound, damaged or unused" with scenarios {
  with_database(:two_readings, () => {
    manifest = each(FileState.all)
    pages = each(FileState.all)
    manifest.apply("db/gust.manifest")
    pages.apply("db/gust.pages")
    command = each("check db", "search db", "insert db two.csv", "remove db --id 1")

    if manifest == :missing and pages != :intact {
      expect run_command(command) == failure(1, "that folder has no database")
      expect run_command("create db") == CommandResult {}
    } else {
      before = both_files()
      expect run_command("create db") == failure(1, "that folder already has a database")
      expect both_files() == before
      if manifest != :intact or pages != :intact {
        expect run_command(command).exit_code == 4 and both_files() == before
        return
      }
    }

    expect run_command(command).exit_code == 0
  })
}

test "check finds a lost exception, though every checksum is right" with scenarios {
  with_database(:branches, () => {
    main_host().run_function(() => database.change("db", (edit opened, edit free) => {
      opened.manifest.exceptions.remove_keys(opened.pager, edit free, between(135, 135))
    }))

    problem = "the exception list doesn't match the readings outside the ranges"
    expect run_command("check db") == failure(4, "the database is damaged: {problem}")
  })
}

test "whatever fails, a database is made whole or not at all" with scenarios {
  with_database(:two_readings, () => check_all_or_nothing("create other", reads: ["search other"]))
}

test "whatever fails, an insert and its mapping are stored whole or not at all" with scenarios {
  with_database(:two_readings, () => {
    write_file("more.csv", run_command("sample 60").stdout)
    check_all_or_nothing("insert db more.csv", reads: ["search db", "bands db", "check db"])
  })
}

test "whatever fails, an insert that reuses pages keeps every reading covered" with scenarios {
  with_database(:free_pages, () => {
    reads: List<Text> = ["search db --power ..1000 --plan mapping", "bands db", "check db"]
    check_all_or_nothing("insert db more.csv", reads: reads)
  })
}

test "a failed insert says so if its batch may be stored" with scenarios {
  with_database(:two_readings, () => {
    outcome = simulate(only: [:error], () => run_command("insert db two.csv"))
    is_stored = run_command("check db").stdout.starts_with("ok: 4 readings")
    if outcome.exit_code == 5 {
      expect outcome.stderr.contains(in_doubt_advice)
    } else {
      expect outcome.exit_code == if is_stored { 0 } else { 3 }
    }
  })
}

const torn_batch = "{input_header}A03,20\n{running}"
const torn_notice = "gust: skipped line 2: {wrong_width}\n"

fn names_torn_row(outcome: CommandResult) -> Bool {
  outcome.stderr.starts_with(torn_notice) or outcome.stdout.starts_with(torn_notice)
}

test "a missing or damaged database is reported after the skipped rows" with scenarios {
  with_database(:two_readings, () => {
    remove_file("db/gust.manifest")
    (folder, exit_code, complaint) = each(
      ("other", 1, "that folder has no database"),
      ("db", 4, "the database is damaged: the manifest is missing"),
    )
    expect run_command("insert {folder} --skip-bad", input: torn_batch)
      == CommandResult { exit_code, stderr: "{torn_notice}gust: {complaint}\n" }
  })
}

test "whatever fails, no receipt is printed without naming the skipped rows" with scenarios {
  with_database(:two_readings, () => {
    write_file("torn.csv", torn_batch)
    outcome = simulate(only: [:error], () => run_command("insert db --skip-bad torn.csv"))
    is_stored = run_command("check db").stdout.starts_with("ok: 3 readings")
    printed = outcome.stderr + outcome.stdout
    if outcome.exit_code == 5 {
      expect printed.contains(in_doubt_advice)
    } else if is_stored {
      // If both streams fail after the names, the receipt is lost.
      receipt = "inserted 1 reading, 3 in all, 1 skipped"
      is_whole = names_torn_row(outcome) and printed.contains(receipt)
      expect outcome.exit_code == 0 and (is_whole or printed == torn_notice)
    } else {
      expect outcome.exit_code == 3 and not printed.contains("inserted")
    }
  })
}

test "even after a kill, a batch is only stored if its skipped rows were named" with scenarios {
  with_database(:two_readings, () => {
    write_file("torn.csv", torn_batch)
    outcome = simulate(() => run_command("insert db --skip-bad torn.csv"))
    expect names_torn_row(outcome) or run_command("check db").stdout.starts_with("ok: 2 readings")
  })
}

test "if neither stream takes the skipped rows, nothing is stored" with scenarios {
  with_database(:two_readings, () => {
    write_file("torn.csv", torn_batch)
    before = both_files()
    faults =
      "error(Stderr.write, 1, failed(other)), error(Stdout.write_unbuffered, 1, failed(other))"
    outcome =
      simulate(only: [:error], replay: faults, () => run_command("insert db --skip-bad torn.csv"))
    expect outcome.exit_code == 3 and outcome.stdout == "" and both_files() == before
  })
}

test "an insert that's in doubt names its skipped rows" with scenarios {
  with_database(:two_readings, () => {
    write_file("torn.csv", torn_batch)
    in_the_manifest = "cut_short(file_write, 2)"
    outcome = simulate(replay: in_the_manifest, () => run_command("insert db --skip-bad torn.csv"))
    expect outcome.exit_code == 5 and outcome.stderr.starts_with(torn_notice)
  })
}

test "whatever fails, a removal and its mapping are stored whole or not at all" with scenarios {
  with_database(:free_pages, () => {
    reads: List<Text> = ["search db --plan mapping", "bands db", "check db"]
    check_all_or_nothing("remove db --id 40..", reads: reads)
  })
}

test "a failed removal says so if it may have happened, and frees no id" with scenarios {
  with_database(:two_readings, () => {
    outcome = simulate(only: [:error], () => run_command("remove db --id 2"))
    is_removed = run_command("check db").stdout.starts_with("ok: 1 reading ")
    if outcome.exit_code == 5 {
      expect outcome.stderr.contains(removal_in_doubt_advice)
    } else {
      expect outcome.exit_code == if is_removed { 0 } else { 3 }
    }

    expect run_command("insert db two.csv").exit_code == 0
    expect run_command("search db --id 3..").stdout == "{output_header}3,{running}4,{stopped}"
  })
}

table Concurrent | arguments: Str {
  insert         | "insert db two.csv"
  remove         | "remove db --turbine A02"
  search         | "search db"
  create         | "create other"
}

test "two commands at once act as if one ran after the other" (
  first: Concurrent,
  second: Concurrent,
) with scenarios {
  with_database(:two_readings, () => check_concurrent(first.arguments, second.arguments, reads: [
    "search db",
  ]))
}

// Makes the changes while the reader is paused, at each of its file operations in turn. The first
// change frees pages that the reader is yet to read, and the second would write over them.
fn expect_one_version(reader: Str, changes: [Str], receipts: [Text]) {
  before = run_command(reader)
  last_operation = 20
  operation = each(1..=last_operation)
  (seen, changed) = sim.pause_at_file_operation(
    operation,
    1s,
    () => run_command(reader),
    _ => changes.map(change => run_command(change).stdout),
  )

  if changed is some(printed) {
    expect operation < last_operation  // Or else later operations aren't tried.
    expect printed == receipts
  }

  expect seen.exit_code == 0 and (seen == before or seen == run_command(reader))
}

test "a reader that overlaps two inserts sees one version, whole" with scenarios {
  with_database(
    :two_readings,
    () => expect_one_version(
      reader: each("search db", "check db"),
      changes: ["insert db two.csv", "insert db two.csv"],
      receipts: ["inserted 2 readings, 4 in all\n", "inserted 2 readings, 6 in all\n"],
    ),
  )
}

test "a search that overlaps a removal and an insert sees one version, whole" with scenarios {
  with_database(
    :two_readings,
    () => expect_one_version(
      reader: "search db",
      changes: ["remove db --id 1..", "insert db two.csv"],
      receipts: ["removed 2 readings, 0 left\n", "inserted 2 readings, 2 in all\n"],
    ),
  )
}

// Makes `top`/db, which only has a database if the command needs one, and `top`/spare, which does.
fn make_two_folders(top: Str, command: Str) {
  main_host().run_function(() => io.make_folders("./{top}/db"))
  expect run_command("create {top}/spare --page-size 512").exit_code == 0
  expect run_command("insert {top}/spare", input: input_header + stopped).exit_code == 0
  if command != "create" {
    expect run_command("create {top}/db --page-size 256").exit_code == 0
    expect run_command("insert {top}/db two.csv").exit_code == 0
  }
}

fn replace_folder(top: Str) {
  main_host().run_function(() => {
    io.rename("./{top}/db", "./{top}/archive")
    io.rename("./{top}/spare", "./{top}/db")
  })
}

fn run_in(top: Str, command: Str) -> CommandResult {
  run_command("{command} {top}/db", input: input_header + running)
}

fn both_tables(top: Str) -> List<CommandResult> {
  [run_command("search {top}/archive"), run_command("search {top}/db")]
}

test "a command whose folder is replaced acts wholly on the old one or the new" with scenarios {
  with_database(:two_readings, () => {
    command = each("create", "insert", "remove --id 1", "search", "check", "bands")
    for top in ["before", "during", "after"] { make_two_folders(top, command) }

    replace_folder("before")
    on_the_new = (run_in("before", command), both_tables("before"))

    printed = run_in("after", command)
    replace_folder("after")
    on_the_old = (printed, both_tables("after"))

    last_operation = 40
    operation = each(1..=last_operation)
    (seen, replaced) = sim.pause_at_file_operation(
      operation,
      1s,
      () => run_in("during", command),
      _ => replace_folder("during"),
    )

    if replaced is not none {
      expect operation < last_operation  // Or else later operations aren't tried.
      expect [on_the_old, on_the_new].has((seen, both_tables("during")))
    }
  })
}
