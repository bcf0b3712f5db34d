// The command that drives the storage engine.
import cli
import csv
import io
import system
import unix { Stderr }
import ./audit
import ./batch { BadRow, Batch, Refusal }
import ./database
import ./insert
import ./pager { Damaged, PageSize }
import ./reading { Reading }
import ./remove
import ./sample
import ./search
import ./selection { Selection }
import ./show
import ./tree { Store }

// A new database keeps the rules, and no command saves one that breaks them unless it loaded one
// that did. A kill leaves a manifest that was saved, so that keeps them too.
claim before database.save_manifest(_, saved) {
  every store: Store {
    if store.matches_disk()
        and every database.load_manifest(_) returned loaded { loaded.keeps_rules(store) } {
      saved.keeps_rules(store)
    }
  }
}

// An id that any reading has had is never given to another, even once that reading is removed.
claim before database.Database.commit(changed, _) {
  last database.load_manifest returned loaded and every store: Store {
    if store.matches_disk() and loaded.is_exact(store) {
      changed.manifest.reuses_no_id(loaded, store)
    }
  }
}

// No page of the trees that were last committed is cut off, or ever counts as free.
claim never uses pager.FreePages.all_but except [pager.Pager.reclaim_all_but]

claim before pager.Pager.reclaim_all_but(reclaimed, kept) {
  last database.Database.pages_in_use(opened) returned in_use
    and kept == in_use
    and last database.load_manifest returned loaded
    and opened.manifest == loaded
    and reclaimed.page_size == loaded.page_size
}

// Nothing is committed from input whose last line has no newline, as it may have been cut short.
// Only a removal commits with no input.
claim before database.Database.commit(_, _) {
  if insert.add called or remove.matches never called {
    last io.Reader.read_all returned input and (input.is_empty() or input[input.size - 1] == '\n')
  }
}

// Nothing is committed until one stream has taken the lines for all of a batch's skipped rows. So
// that holds wherever a command is killed.
claim before database.Database.commit(_, _) {
  every read_batch(_, _) returned batch {
    batch.skipped.is_empty()
      or (any Stderr.write(lines) returned :done { lines == notices(batch.skipped).bytes })
      or (any io.write_stdout(lines) returned _ { lines == notices(batch.skipped).bytes })
  }
}

// There's no other way to change a database.
claim never uses database.save_manifest except [database.create, database.Database.commit]

// A folder's name can pass to another folder at any time, so its files are never reached by a path.
claim never uses files except [
  read_batch,
  database.open_folder,
  io.Folder.lock,
  io.Folder.stat,
  io.Folder.read,
  io.Folder.open,
  io.Folder.open_to_write,
  io.Folder.sync,
  io.File.lock,
  database.save_manifest,
  tree.write_node,
  pager.Pager.read,
  pager.Pager.sync,
  pager.Pager.reclaim_all_but,
]

// Stores wind turbine readings by speed, and borrows that index to search them by power.
type Command =
  | create(database: cli.File, CreateOptions)  // make an empty database in a folder
  // add readings from CSV, in a file or on standard input
  | insert(database: cli.File, file: cli.FileOrDash?, InsertOptions)
  // print matching readings as CSV, and a report on standard error
  | search(database: cli.File, Selection, SearchOptions)
  // remove the readings that a search with these options would print
  | remove(database: cli.File, Selection)
  | bands(database: cli.File)          // print the mapping from power to speed
  | check(database: cli.File)          // verify every page, and that every reading is covered
  | sample(count: u32, SampleOptions)  // print made-up readings as CSV

Command is cli.Cli

data CreateOptions {
  page_size: PageSize = 4096,  // the size of each page
}

CreateOptions is cli.Cli { page_size as "--page-size BYTES" }

data InsertOptions {
  skip_bad: Bool,  // leave out bad rows, and name them on standard error
}

data SearchOptions {
  plan: search.Method?,  // overrule the planner
  count: Bool,           // print just the report, on standard output
}

SearchOptions is cli.Cli { plan as "--plan" }

data SampleOptions {
  seed: Int = 1,  // the same seed gives the same readings
}

fn run_insert(folder: Path, file: Path?, options: InsertOptions) {
  // The saved table is the one that was loaded, plus the whole batch.
  claim before database.save_manifest(_, saved) {
    last read_batch returned batch
      and last database.load_manifest returned loaded
      and every store: Store {
        if store.matches_disk() and loaded.is_exact(store) {
          insert.adds_batch(loaded, saved, batch.readings, store)
        }
      }
  }

  // It's saved in one step, and succeeds just when it's saved. The receipt comes after that.
  claim database.save_manifest.calls.size <= 1
  claim succeeds == (database.Database.commit returned _)
  claim before print_receipt(_) { database.Database.commit returned _ }

  // Any other way of printing could report success too soon, or change the exit code.
  claim never uses io.write_stdout except [print_receipt, name_skipped]
  claim never uses Console except [io.write_stdout]

  // Only a batch that was accepted has rows named, and only once. No lock is held meanwhile.
  claim name_skipped.calls.size <= 1
  claim before name_skipped(named) {
    last read_batch returned batch and named == batch.skipped and database.open_folder never called
  }

  // These come before the lock is taken, so that a slow pipe doesn't hold up other commands.
  batch = read_batch(file, options)
  name_skipped(batch.skipped)

  total = database.change(folder, (edit opened, edit free) => {
    insert.add(edit opened, edit free, batch.readings)
    opened.manifest.readings.rows()
  })

  inserted = batch.readings.size.with_noun("reading", "readings")
  skipped = if options.skip_bad { ", {batch.skipped.size.with_commas()} skipped" } else { "" }
  print_receipt("inserted {inserted}, {total.with_commas()} in all{skipped}")
}

// Standard output stands in for standard error. This fails if neither takes the lines.
fn name_skipped(rows: [BadRow]) {
  if rows.is_empty() { return }
  lines = notices(rows)
  if Stderr.write(lines) is not :done { io.write_stdout(lines) }
}

fn notices(rows: [BadRow]) -> Text {
  rows.map(row => "gust: skipped line {row.line}: {row.problem}\n").join("")
}

// The change has been committed by now, so losing the output isn't a failure.
fn print_receipt(receipt: Str) {
  io.write_stdout("{receipt}\n") catch e {
    io.print_error("gust: {receipt}, but couldn't say so on {e.unquoted()}")
  }
}

fn read_batch(file: Path?, options: InsertOptions) -> Batch {
  Batch.parse(io.reader_or_stdin(file).read_all(), options.skip_bad)
}

fn run_search(folder: Path, selected: Selection, options: SearchOptions) {
  // Unless it's overruled, a search scans exactly when the mapping is estimated to read more pages.
  claim before search.run(_, searched, method, _) {
    if options.plan is some(forced) {
      method == forced
    } else {
      last search.estimate(query: searched) returned pages
        and (method == :scan) == (pages.mapping_pages > pages.scan_pages)
    }
  }

  // It prints exactly the stored readings that were asked for, once each.
  claim if succeeds and not options.count { print_readings.calls.size == 1 }
  claim before print_readings(printed) {
    last database.load_manifest returned loaded and every store: Store {
      if store.matches_disk() and loaded.is_exact(store) {
        every row: Reading {
          printed.count_of(row)
            == if selected.asks_for(row) {
              loaded.readings.contents(store).count_of(row)
            } else {
              0
            }
        }
      }
    }
  }

  query = selected.query()

  // Nothing is printed until the search is over, so damage can't leave part of an answer, and a
  // slow reader doesn't hold the lock.
  var (found, report) = database.view(folder, opened => {
    estimate = search.estimate(opened, query)
    method = options.plan else estimate.best_method()
    answer = search.run(opened, query, method, only_counts: options.count)
    (answer.matches, show.search_report(method, estimate, answer.report))
  })

  if options.count {
    print_line(report)
  } else {
    found.sort_by_int(row => row.id)
    print_readings(found)
    io.print_error(report)
  }
}

fn run_remove(folder: Path, selected: Selection) {
  // The saved table is the one that was loaded, less just what a search would print.
  claim before database.save_manifest(_, saved) {
    last database.load_manifest returned loaded and every store: Store {
      if store.matches_disk() and loaded.is_exact(store) {
        every row: Reading {
          saved.readings.contents(store).count_of(row)
            == if selected.asks_for(row) {
              0
            } else {
              loaded.readings.contents(store).count_of(row)
            }
        }
      }
    }
  }

  // It commits and prints just as `run_insert` does, except that it has no skipped rows to name.
  claim database.save_manifest.calls.size <= 1
  claim succeeds == (database.Database.commit returned _)
  claim before print_receipt(_) { database.Database.commit returned _ }
  claim never uses io.write_stdout except [print_receipt]
  claim never uses Console except [io.write_stdout]

  if not selected.is_deliberate() {
    fail cli.invalid("gust", "remove needs an option, and no range can be only \"..\"")
  }

  query = selected.query()
  (removed, left) = database.change(folder, (edit opened, edit free) => {
    count = remove.matches(edit opened, edit free, query)
    (count, opened.manifest.readings.rows())
  })

  print_receipt("removed {removed.with_noun("reading", "readings")}, {left.with_commas()} left")
}

fn run_check(folder: Path) {
  claim before print_line(_) { audit.check returned _ }

  summary = database.view(folder, opened => {
    audit.check(opened)
    show.summary(opened.manifest)
  })

  print_line("ok: {summary}")
}

// Unlike `Console.print`, this fails if the output is lost.
fn print_line(line: Str) { io.with_stdout(add => add("{line}\n")) }

fn print_readings(readings: [Reading]) { io.with_stdout(add => show.write_csv(readings, add)) }

fn run(command: Command) {
  // A command opens just one folder, so it can't mix the files of two databases.
  claim database.open_folder.calls.size <= 1

  match command {
    :create(folder, options) => database.create(folder.path(), options.page_size)
    :insert(folder, file, options) => run_insert(folder.path(), file?.path(), options)
    :search(folder, selected, options) => run_search(folder.path(), selected, options)
    :remove(folder, selected) => run_remove(folder.path(), selected)
    :bands(folder) =>
      print_line(database.view(folder.path(), opened => show.bands(opened.manifest)))
    :check(folder) => run_check(folder.path())
    :sample(count, options) => print_readings(sample.readings(count, options.seed))
  }
}

table Failure | exit_code: u8 {
  refused     | 1
  file_error  | 3
  damaged     | 4
  in_doubt    | 5
}

pub const in_doubt_advice = "The batch may be stored, so run check for a count before you try again"
pub const removal_in_doubt_advice = "The readings may be removed, so run check for a count"

fn Failure.report(self, message: Str) -> u8 {
  io.report(@exit_code, "gust: {system.unquoted_line(message)}")
}

// Where an option is repeated, other commands take its last value. That could widen a removal.
fn read_command() -> Command {
  command = cli.read<Command>("gust")
  if command is :remove(_, _) { cli.read<Command>("gust", reject_repeats: true) } else { command }
}

fn main() -> u8 {
  command = read_command() catch e { return cli.report(e) }
  advice = if command is :remove(_, _) { removal_in_doubt_advice } else { in_doubt_advice }
  run(command) catch e {
    return match e {
      cli.Error(problem) => cli.report(problem)
      csv.ParseError(problem) => Failure.refused.report("{problem}")
      csv.RecordError(problem) => Failure.refused.report("{problem}")
      Refusal(problem) => Failure.refused.report("{problem}")
      database.FolderError(:no_database) => Failure.refused.report("that folder has no database")
      database.FolderError(:has_database) =>
        Failure.refused.report("that folder already has a database")
      io.Error(problem) => Failure.file_error.report("{problem}")
      database.CommitInDoubt(doubt) => Failure.in_doubt.report("{doubt.cause}. {advice}")
      Damaged(damage) => Failure.damaged.report("the database is damaged: {damage.problem}")
    }
  }

  0
}
