// Files that are damaged or missing.
import server/scenarios {
  CommandResult, main_host, read_file_bytes, remove_file, run_command, write_file,
}
import ../database
import ../fixtures { between }
import ../main { both_files, failure, numbers_at, with_database }

type Damage = flipped_bit | zeroed | misplaced

fn Damage.apply(self, edit file: List<u8>, page: Int) {
  start = page * 256
  match self {
    :flipped_bit => file[start + 10] ^= 1
    :zeroed => for at in start..start + 256 { file[at] = 0 }
    :misplaced => for at in start..start + 256 { file[at] = file[(at + 256) % file.size] }
  }
}

type FileState = intact | empty | missing

fn FileState.apply(self, name: Str) {
  match self {
    :intact => {}
    :empty => write_file(name, "")
    :missing => remove_file(name)
  }
}

test "a damaged file is reported, and no rows are printed" with scenarios {
  with_database(:two_readings, () => {
    (name, part) = each(("db/gust.pages", "page 0"), ("db/gust.manifest", "the manifest"))
    var contents = read_file_bytes(name) else panic("the database has this file")
    contents[20] ^= 1
    write_file(name, contents)
    damaged = failure(4, "the database is damaged: {part} fails its checksum")
    expect run_command("search db") == damaged
    expect run_command("check db") == damaged
    expect run_command("insert db two.csv") == damaged
    expect run_command("remove db --id 1") == damaged
  })
}

test "check finds damage in any page, and a search reports it or is exact" with scenarios {
  with_database(:branches, () => {
    expect run_command("check db").stdout
      == "ok: 300 readings in 27 pages, 27 bands, 24 exceptions in 3 pages\n"
    intact = read_file_bytes("db/gust.pages") else panic("the database has this file")
    expect intact.size == (27 + 3) * 256

    damage = each(Damage.all)
    command = "search db --power 100..180 --plan {each("mapping", "scan")}"
    answer = run_command(command)
    var refusals = 0
    for page in 0..intact.size / 256 {
      var contents = copy intact
      damage.apply(edit contents, page)
      write_file("db/gust.pages", contents)
      reported = failure(4, "the database is damaged: page {page} fails its checksum")
      expect run_command("check db") == reported

      searched = run_command(command)
      if searched == reported { refusals += 1 } else { expect searched == answer }
    }

    expect refusals >= numbers_at("read:", answer.stderr)[1]
  })
}

test "a removal that meets damage in any page removes nothing" with scenarios {
  with_database(:branches, () => {
    intact = read_file_bytes("db/gust.pages") else panic("the database has this file")
    manifest = read_file_bytes("db/gust.manifest")
    for page in 0..intact.size / 256 {
      var contents = copy intact
      Damage.flipped_bit.apply(edit contents, page)
      write_file("db/gust.pages", contents)
      expect run_command("remove db --id 100..180")
        == failure(4, "the database is damaged: page {page} fails its checksum")
      expect read_file_bytes("db/gust.manifest") == manifest
      expect read_file_bytes("db/gust.pages") is some(pages) and pages.starts_with(contents)
    }
  })
}

test "a file that's cut short is reported, and an insert leaves it alone" with scenarios {
  with_database(:branches, () => {
    name = each("db/gust.pages", "db/gust.manifest")
    intact = read_file_bytes(name) else panic("the database has this file")
    cut = intact[..each(0, 3, 4, intact.size / 2, intact.size - 1)]
    write_file(name, cut)
    for command in [
      "check db",
      "search db --plan mapping",
      "insert db outliers.csv",
      "remove db --id 1",
    ] {
      refused = run_command(command)
      expect refused.exit_code == 4 and refused.stdout == ""
    }

    expect read_file_bytes(name) == cut
  })
}

test "a manifest that's been replaced by other text is reported" with scenarios {
  with_database(:two_readings, () => {
    write_file("db/gust.manifest", "not a manifest\n")
    expect run_command("search db")
      == failure(4, "the database is damaged: the manifest fails its checksum")
  })
}

test "a database that has lost its manifest is reported as damaged" with scenarios {
  with_database(:two_readings, () => {
    remove_file("db/gust.manifest")
    expect run_command("check db") == failure(4, "the database is damaged: the manifest is missing")
  })
}

test "every command agrees on whether a folder is sound, damaged or unused" with scenarios {
  with_database(:two_readings, () => {
    manifest = each(FileState.all)
    pages = each(FileState.all)
    manifest.apply("db/gust.manifest")
    pages.apply("db/gust.pages")
    command = each("check db", "search db", "insert db two.csv", "remove db --id 1")

    if manifest == :missing and pages != :intact {
      expect run_command(command) == failure(1, "that folder has no database")
      expect run_command("create db") == CommandResult {}
    } else {
      before = both_files()
      expect run_command("create db") == failure(1, "that folder already has a database")
      expect both_files() == before
      if manifest != :intact or pages != :intact {
        expect run_command(command).exit_code == 4 and both_files() == before
        return
      }
    }

    expect run_command(command).exit_code == 0
  })
}

test "check finds a lost exception, though every checksum is right" with scenarios {
  with_database(:branches, () => {
    main_host().run_function(() => database.change("db", (edit opened, edit free) => {
      opened.manifest.exceptions.remove_keys(opened.pager, edit free, between(135, 135))
    }))

    problem = "the exception list doesn't match the readings outside the ranges"
    expect run_command("check db") == failure(4, "the database is damaged: {problem}")
  })
}
