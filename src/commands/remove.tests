// Removing readings.
import codec
import server/scenarios { CommandResult, run_command, write_file }
import ../main { both_files, input_header, output_header, running, stopped, with_database }

// The database of `:two_readings`, as it was saved by the last build that had no removals.
const old_manifest = "Q3L+1YR8SoF7O59l6YK4Lrtj4MAJ1oHTVaMF+wx8Sq+ZM5216UkuLi0xMi4wMDEAAGAAUS0x"
  + "Mi4wMDAuLjQxMDAuMDAwAAJhTDkuNDAwLi45LjUwMARKNDEwMC4wMDEuLgAAYACCuC67Y4Q5"
  + "BS8+r5mH8YMre4er/PoAG9mIiysYNAECTDkuNDAwLi45LjUwMMAAvBkAAQ=="

const old_page = "wR3rogXYXQC80L/YxgnWAhm4JENBMDJiG4DsNmsAOd8uARkcJUNBMDFiG4DsNmsAGqCPPg=="

test "a removal takes what's selected, and the other readings keep their ids" with scenarios {
  with_database(:three_days, () => {
    expect run_command("remove db --id 7..")
      == CommandResult { stdout: "removed 1 reading, 6 left\n" }
    idle = "remove db --turbine T07 --power ..0 --speed 6..20"
    expect run_command(idle) == CommandResult { stdout: "removed 2 readings, 4 left\n" }
    expect run_command(idle) == CommandResult { stdout: "removed 0 readings, 4 left\n" }
    expect run_command("insert db", input: "{input_header}T07,2026-12-01T00:00:00Z,9.5,3440.5\n")
      == CommandResult { stdout: "inserted 1 reading, 5 in all\n" }
    expect run_command("search db").stdout == """
      id,turbine,time,speed,power
      1,T01,2026-11-30T23:50:00Z,8.200,2178.400
      3,T01,2026-12-01T00:00:00Z,8.400,2350.000
      5,T070,2026-12-01T12:00:00Z,10.000,0.000
      6,T07,2026-12-02T00:00:00Z,11.100,5509.320
      8,T07,2026-12-01T00:00:00Z,9.500,3440.500

      """
    expect run_command("remove db --turbine T01 --turbine T070 --turbine T01").stdout
      == "removed 3 readings, 2 left\n"
  })
}

test "a table that's emptied stays usable" with scenarios {
  with_database(:branches, () => {
    for count in [300, 0] {
      expect run_command("remove db --id 1..").stdout == "removed {count} readings, 0 left\n"
    }

    expect run_command("check db").stdout
      == "ok: 0 readings in 0 pages, 1 band, 0 exceptions in 0 pages\n"
    expect run_command("search db").stdout == output_header
    expect run_command("insert db", input: input_header + running).stdout
      == "inserted 1 reading, 1 in all\n"
    expect run_command("search db").stdout == "{output_header}301,{running}"
  })
}

test "a removal that may be a slip is refused, though a search allows it" with scenarios {
  with_database(:two_readings, () => {
    before = both_files()
    for arguments in [
      "db",
      "db --power ..",
      "db --speed .. --turbine A01",
      "db --id .. --power 0..",
      "db --id 1 --power ..",
      "db --power 0 --power 0..",
      "db --speed 9.. --speed=9..",
      "db --id 1 --id 2",
      "db --since 2028-01-01 --since 2026-01-01",
      "db --before 2026-01-01 --before 2028-01-01",
      "db --id 1 --count",
      "db --id 1 --plan scan",
    ] {
      expect run_command("search {arguments}").exit_code == 0
      refused = run_command("remove {arguments}")
      expect refused.exit_code == 2 and refused.stdout == "" and both_files() == before
    }
  })
}

test "a database from before there were removals carries on from its last id" with scenarios {
  with_database(:two_readings, () => {
    var page = codec.from_base64(old_page) else panic("it's base64")
    page.grow_to(256, 0)
    write_file("db/gust.pages", page)
    write_file("db/gust.manifest", codec.from_base64(old_manifest) else panic("it's base64"))

    expect run_command("remove db --id 2").stdout == "removed 1 reading, 1 left\n"
    expect run_command("insert db two.csv").stdout == "inserted 2 readings, 3 in all\n"
    expect run_command("search db").stdout == "{output_header}1,{running}3,{running}4,{stopped}"
  })
}
