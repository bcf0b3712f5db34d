// Inserting a batch, and refusing one. skip_bad.tests has `--skip-bad`.
import server/scenarios { CommandResult, run_command, write_file }
import ../fixtures { exact_number }
import ../main {
  both_files, cut_short, failure, input_header, output_header, running, stopped, with_database,
}

test "readings come back in the order that they were inserted" with scenarios {
  with_database(:two_readings, () => {
    expect run_command("insert db", input: input_header + running).stdout
      == "inserted 1 reading, 3 in all\n"
    expect run_command("insert db -", input: input_header).stdout
      == "inserted 0 readings, 3 in all\n"
    expect run_command("search db").stdout == "{output_header}1,{running}2,{stopped}3,{running}"
  })
}

test "a time is cut to nine places, and a leap second is the second after it" with scenarios {
  with_database(:two_readings, () => {
    (given, stored) = each(
      ("2026-01-01T00:00:00.1234567899Z", "2026-01-01T00:00:00.123456789Z"),
      ("2016-12-31T23:59:60Z", "2017-01-01T00:00:00Z"),
    )
    expect run_command("insert db", input: "{input_header}A03,{given},9,0\n").exit_code == 0
    expect run_command("search db --power 0").stdout
      == "{output_header}3,A03,{stored},9.000,0.000\n"
  })
}

test "a sample depends only on its seed, and can be inserted" with scenarios {
  with_database(:two_readings, () => {
    made_up = run_command("sample 30 --seed 2").stdout
    expect made_up == run_command("sample 30 --seed 2").stdout
    expect made_up != run_command("sample 30").stdout
    expect run_command("insert db", input: made_up).stdout == "inserted 30 readings, 32 in all\n"
  })
}

test "a speed or a power may have an exponent" with scenarios {
  with_database(:empty, () => {
    exact = """
      turbine,time,speed,power
      T1,2026-01-01T00:20:00Z,8.2e0,2.178400e+03
      T2,2026-01-01T00:20:00Z,1E1,1e3
      T3,2026-01-01T00:20:00Z,25e-1,-1.5E+01

      """
    expect run_command("insert db", input: exact)
      == CommandResult { stdout: "inserted 3 readings, 3 in all\n" }

    mixed = """
      turbine,time,speed,power
      T1,2026-01-01T00:30:00Z,1.23456e1,8000
      T2,2026-01-01T00:30:00Z,7,1e16
      T3,2026-01-01T00:30:00Z,7,1.2345e3

      """
    expect run_command("insert db --skip-bad", input: mixed) == CommandResult {
      stdout: "inserted 1 reading, 4 in all, 2 skipped\n",
      stderr: """
        gust: skipped line 2: speed: {exact_number}
        gust: skipped line 3: power: {exact_number}

        """,
    }

    expect run_command("search db").stdout == """
      id,turbine,time,speed,power
      1,T1,2026-01-01T00:20:00Z,8.200,2178.400
      2,T2,2026-01-01T00:20:00Z,10.000,1000.000
      3,T3,2026-01-01T00:20:00Z,2.500,-15.000
      4,T3,2026-01-01T00:30:00Z,7.000,1234.500

      """
  })
}

test "one bad line refuses the whole batch" with scenarios {
  with_database(:two_readings, () => {
    refused = run_command("insert db", input: "{input_header}{running}A03,noon,1,1\n")
    expect refused.exit_code == 1 and refused.stderr.contains("line 3")
    expect run_command("insert db", input: "{input_header}{running}\"A03\n").exit_code == 1
    expect run_command("insert db", input: [0xff, '\n']) == failure(1, "the input isn't UTF-8")
    expect run_command("search db").stdout == "{output_header}1,{running}2,{stopped}"
  })
}

test "a batch that's cut short is refused, and can be sent again" with scenarios {
  with_database(:empty, () => {
    start = "{input_header}T01,2026-01-01T00:00:00Z,8.2,2178.4\nT02,2026-01-01"
    write_file("cut.csv", "{start}T00:00:00Z,11.1,550")
    write_file("whole.csv", "{start}T00:00:00Z,11.1,5509.32\n")
    expect run_command("insert db cut.csv") == failure(1, cut_short)
    for input in ["{start}T00:00:00Z,11.1,5509.32", "turbine,time,speed,power", start] {
      expect run_command("insert db", input: input) == failure(1, cut_short)
    }

    expect run_command("insert db whole.csv")
      == CommandResult { stdout: "inserted 2 readings, 2 in all\n" }
    more = """
      turbine,time,speed,power
      T01,2026-01-01T00:00:00Z,8.2,2178.4
      T03,2016-12-31T23:59:60Z,9,0
      T04,2026-01-01T00:00:00.1234567899Z,2.5,-12

      """
    expect run_command("insert db", input: more.replace("\n", "\r\n"))
      == CommandResult { stdout: "inserted 3 readings, 5 in all\n" }
    expect run_command("search db").stdout == """
      id,turbine,time,speed,power
      1,T01,2026-01-01T00:00:00Z,8.200,2178.400
      2,T02,2026-01-01T00:00:00Z,11.100,5509.320
      3,T01,2026-01-01T00:00:00Z,8.200,2178.400
      4,T03,2017-01-01T00:00:00Z,9.000,0.000
      5,T04,2026-01-01T00:00:00.123456789Z,2.500,-12.000

      """
  })
}

test "wherever a batch is cut, it gives whole readings or changes nothing" with scenarios {
  with_database(:two_readings, () => {
    rows = ["Ø1,2027-01-01T00:00:00Z,1.000,1.250\n", "\"A,2\",2027-01-01T00:00:00Z,1.000,-1.500\n"]
    batch = "\u{feff}{input_header}{rows[0]}{rows[1]}".replace("\n", each("\n", "\r\n"))
    is_from_file = each(true, false)
    for size in 1..=batch.size {
      cut = batch.bytes[..size]
      write_file("cut.csv", cut)
      before = both_files()
      outcome = if is_from_file {
        run_command("insert db cut.csv")
      } else {
        run_command("insert db", input: cut)
      }

      if cut.ends_with("\n") {
        expect outcome.exit_code == 0
      } else {
        expect outcome == failure(1, cut_short) and both_files() == before
      }
    }

    expect run_command("search db --speed 1").stdout
      == "{output_header}3,{rows[0]}4,{rows[0]}5,{rows[1]}"
  })
}

test "a missing newline is reported, whatever else is wrong" (rest: List<u8>) with scenarios {
  with_database(:two_readings, () => {
    input = concat([each("", input_header + running), rest, [each(u8(0xff), '0', '\r', ' ')]])
    expect run_command("insert db", input: input) == failure(1, cut_short)
  })
}

test "empty input is refused for having no header" with scenarios {
  with_database(:two_readings, () => {
    expect run_command("insert db", input: "")
      == failure(1, "turbine: there's no column with this name, on line 1")
  })
}
