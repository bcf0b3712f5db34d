// Commands that run at the same time, or whose folder is replaced as they run.
import io
import sim
import server/scenarios { CommandResult, check_concurrent, main_host, run_command }
import ../main { input_header, running, stopped, with_database }

table Concurrent | arguments: Str {
  insert         | "insert db two.csv"
  remove         | "remove db --turbine A02"
  search         | "search db"
  create         | "create other"
}

// Makes the changes while the reader is paused, at each of its file operations in turn. The first
// change frees pages that the reader is yet to read, and the second would write over them.
fn expect_one_version(reader: Str, changes: [Str], receipts: [Text]) {
  before = run_command(reader)
  last_operation = 20
  operation = each(1..=last_operation)
  (seen, changed) = sim.pause_at_file_operation(
    operation,
    1s,
    () => run_command(reader),
    _ => changes.map(change => run_command(change).stdout),
  )

  if changed is some(printed) {
    expect operation < last_operation  // Or else later operations aren't tried.
    expect printed == receipts
  }

  expect seen.exit_code == 0 and (seen == before or seen == run_command(reader))
}

// Makes `top`/db, which only has a database if the command needs one, and `top`/spare, which does.
fn make_two_folders(top: Str, command: Str) {
  main_host().run_function(() => io.make_folders("./{top}/db"))
  expect run_command("create {top}/spare --page-size 512").exit_code == 0
  expect run_command("insert {top}/spare", input: input_header + stopped).exit_code == 0
  if command != "create" {
    expect run_command("create {top}/db --page-size 256").exit_code == 0
    expect run_command("insert {top}/db two.csv").exit_code == 0
  }
}

fn replace_folder(top: Str) {
  main_host().run_function(() => {
    io.rename("./{top}/db", "./{top}/archive")
    io.rename("./{top}/spare", "./{top}/db")
  })
}

fn run_in(top: Str, command: Str) -> CommandResult {
  run_command("{command} {top}/db", input: input_header + running)
}

fn both_tables(top: Str) -> List<CommandResult> {
  [run_command("search {top}/archive"), run_command("search {top}/db")]
}

test "two commands at once act as if one ran after the other" (
  first: Concurrent,
  second: Concurrent,
) with scenarios {
  with_database(:two_readings, () => check_concurrent(first.arguments, second.arguments, reads: [
    "search db",
  ]))
}

test "a reader that overlaps two inserts sees one version, whole" with scenarios {
  with_database(
    :two_readings,
    () => expect_one_version(
      reader: each("search db", "check db"),
      changes: ["insert db two.csv", "insert db two.csv"],
      receipts: ["inserted 2 readings, 4 in all\n", "inserted 2 readings, 6 in all\n"],
    ),
  )
}

test "a search that overlaps a removal and an insert sees one version, whole" with scenarios {
  with_database(
    :two_readings,
    () => expect_one_version(
      reader: "search db",
      changes: ["remove db --id 1..", "insert db two.csv"],
      receipts: ["removed 2 readings, 0 left\n", "inserted 2 readings, 2 in all\n"],
    ),
  )
}

test "a command whose folder is replaced acts wholly on the old one or the new" with scenarios {
  with_database(:two_readings, () => {
    command = each("create", "insert", "remove --id 1", "search", "check", "bands")
    for top in ["before", "during", "after"] { make_two_folders(top, command) }

    replace_folder("before")
    on_the_new = (run_in("before", command), both_tables("before"))

    printed = run_in("after", command)
    replace_folder("after")
    on_the_old = (printed, both_tables("after"))

    last_operation = 40
    operation = each(1..=last_operation)
    (seen, replaced) = sim.pause_at_file_operation(
      operation,
      1s,
      () => run_in("during", command),
      _ => replace_folder("during"),
    )

    if replaced is not none {
      expect operation < last_operation  // Or else later operations aren't tried.
      expect [on_the_old, on_the_new].has((seen, both_tables("during")))
    }
  })
}
