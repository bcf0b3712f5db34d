// These tests run the real command on a simulated machine. Most are in commands/, with a file for
// each subject, and this file has the set-up and the helpers that they share.
import server/scenarios { CommandResult, read_file_bytes, run_command, write_file }
import ./fixtures { as_csv, line_with_outliers }

pub const input_header = "turbine,time,speed,power\n"
pub const output_header = "id,turbine,time,speed,power\n"
pub const running = "A01,2027-01-01T00:00:00Z,9.500,4100.000\n"
pub const stopped = "A02,2027-01-01T00:00:00Z,9.400,-12.000\n"

pub const cut_short = "the last line has no newline, so the input may have been cut short"

const three_days = """
  turbine,time,speed,power
  T01,2026-11-30T23:50:00Z,8.2,2178.4
  T07,2026-11-30T23:50:00Z,9,0
  T01,2026-12-01T00:00:00Z,8.4,2350
  T07,2026-12-01T01:00:00+01:00,9.5,-12
  T070,2026-12-01T12:00:00Z,10,0
  T07,2026-12-02T00:00:00Z,11.1,5509.32
  T07,2026-12-02T00:00:00Z,11.1,5509.32

  """

// What a test's database starts with.
pub type Start =
  | empty
  | two_readings  // one running turbine and one stopped one, which are also in two.csv
  | three_days    // seven readings, on both sides of a midnight
  | branches      // enough for both trees to have branches, and also in outliers.csv
  | free_pages    // pages to reuse, and in more.csv a batch that adds exceptions and changes bands

// Runs the scene on a machine that has a database in the folder db.
pub fn with_database(start: Start, scene: fn()) {
  scenarios.run(main, autostart: false, () => {
    start.set_up()
    scene()
  })
}

fn Start.set_up(self) {
  match self {
    :empty => expect run_command("create db") == CommandResult {}
    :two_readings => {
      write_file("two.csv", input_header + running + stopped)
      expect run_command("create db --page-size 256") == CommandResult {}
      expect run_command("insert db two.csv")
        == CommandResult { stdout: "inserted 2 readings, 2 in all\n" }
    }
    :three_days => {
      Start.empty.set_up()
      expect run_command("insert db", input: three_days).stdout == "inserted 7 readings, 7 in all\n"
    }
    :branches => {
      write_file("outliers.csv", as_csv(line_with_outliers()))
      expect run_command("create db --page-size 256") == CommandResult {}
      expect run_command("insert db outliers.csv").exit_code == 0
    }
    :free_pages => {
      Start.two_readings.set_up()
      expect run_command("insert db", input: run_command("sample 150").stdout).exit_code == 0
      expect run_command("insert db two.csv").exit_code == 0
      curtailed = "A03,2027-01-01T00:00:00Z,16,1000\n".repeat(6)
      write_file("more.csv", "{input_header}{curtailed}A04,2027-01-01T00:00:00Z,1,8000\n")
    }
  }
}

pub fn failure(exit_code: Int, message: Str) -> CommandResult {
  CommandResult { exit_code, stderr: "gust: {message}\n" }
}

pub fn both_files() -> List<List<u8>?> {
  [read_file_bytes("db/gust.manifest"), read_file_bytes("db/gust.pages")]
}

// The numbers on the report's line that has this label.
pub fn numbers_at(label: Str, report: Str) -> List<Int> {
  line = report.lines().first_where(line => line.starts_with(label)) else panic("no {label} line")
  line.words().filter_map(word => word.to_int())
}

test "a database isn't made twice, or by accident" with scenarios {
  with_database(:two_readings, () => {
    expect run_command("create db") == failure(1, "that folder already has a database")
    expect run_command("insert other two.csv") == failure(1, "that folder has no database")
    expect run_command("remove other --id 1") == failure(1, "that folder has no database")
    expect run_command("search .") == failure(1, "that folder has no database")
    expect run_command("insert db none.csv") == failure(3, "\"none.csv\": no such file or folder")
    expect run_command("create other --page-size 255").exit_code == 2
  })
}

test "bands and check describe the database" with scenarios {
  with_database(:two_readings, () => {
    summary = "2 readings in 1 page, 3 bands, 0 exceptions in 0 pages\n"
    expect run_command("check db") == CommandResult { stdout: "ok: {summary}" }
    expect run_command("bands db").stdout == """
      power                     rows  exceptions  speeds
      ..-12.001                    0           0  none
      -12.000..4100.000            2           0  9.400..9.500
      4100.001..                   0           0  none
      {summary}
      """
  })
}
