import sim
import system { FakeDisk }
import tasks
import ./fixtures { reading_of }

with Fs, Disk, FileInfo, FileControl = FakeDisk.new()

fn can_lock(shared: Bool) -> Bool {
  _ = io.lock("db/", 0s, shared) catch io.Error { reason: :busy, .. } { return false }
  true
}

test "a view keeps out only changes, and a change keeps out everything, until it ends" {
  create("db", 256)
  expect view("db", _ => can_lock(shared: true) and not can_lock(shared: false))
  expect change("db", (edit _opened, edit _free) => not can_lock(shared: true))
  expect can_lock(shared: false)
}

test "a change to any bit of the manifest is reported" {
  create("db", 256)
  intact = copy Fs.files["db/gust.manifest"]
  for bit in 0..intact.size * 8 {
    var contents = copy intact
    contents[bit / 8] ^= u8(1 << (bit % 8))
    io.save("db/gust.manifest", contents)
    expect load_manifest(io.Folder.open_to_read("db")) fails Damaged {
      problem: "the manifest fails its checksum",
    }
  }
}

// The checksum of no bytes is zero.
test "a manifest of four zero bytes isn't taken for an empty database" {
  create("db", 256)
  io.save("db/gust.manifest", [0, 0, 0, 0])
  expect load_manifest(io.Folder.open_to_read("db")) fails Damaged {
    problem: "the manifest can't be decoded",
  }
}

test "a change commits to the folder that it began in, though another has taken its name" {
  create("db", 256)
  change("db", (edit opened, edit free) => {
    opened.manifest.readings.add(opened.pager, edit free, [reading_of(1, 9, 4000)])
    io.rename("db", "archive")
    create("db", 256)
  })

  expect view("db", opened => opened.manifest.readings.rows()) == 0
  expect view("archive", opened => opened.manifest.readings.rows()) == 1
}

test "a change gets its turn, though one view or another is always running" {
  create("db", 256)
  (waited, _) = tasks.all(
    () => {
      _ = tasks.sleep(2s)
      asked = Clock.monotonic()
      change("db", (edit _opened, edit _free) => Clock.monotonic() - asked)
    },
    () => tasks.map([0ms, 500ms], delay => {
      _ = tasks.sleep(delay)
      for _ in 0..60 { view("db", _ => _ = tasks.sleep(1s)) }
    }),
  )

  expect waited < 2s
}

type Millis = Int where 1 <= it <= 500

data Caller { starts_after: Millis, holds_for: Millis }

// Takes several turns in a row, and returns the longest that it had to wait for one.
fn Caller.longest_wait(self, access: Access, turns: Int) -> Duration {
  _ = tasks.sleep(Duration.from_ms(@starts_after))
  var longest = 0s
  for _ in 0..turns {
    asked = Clock.monotonic()
    waited = match access {
      :change => change("db", (edit _opened, edit _free) => @work_after_waiting(asked))
      else => view("db", _ => @work_after_waiting(asked))
    }

    longest = max(longest, waited)
  }

  longest
}

fn Caller.work_after_waiting(self, asked: MonotonicTime) -> Duration {
  waited = Clock.monotonic() - asked
  _ = tasks.sleep(Duration.from_ms(@holds_for))
  waited
}

test "a change waits only for the views before it, and a view only for that change" (
  writer: Caller,
  readers: [Caller; 4],
) {
  sim.set_max_delay(0ms)  // This test is about exact times.
  create("db", 256)
  (writer_wait, reader_waits) = tasks.all(
    () => writer.longest_wait(:change, turns: 1),
    () => tasks.map(readers, reader => reader.longest_wait(:view, turns: 8)),
  )

  polling = 100ms
  limit = polling + Duration.from_ms(readers.map(reader => reader.holds_for).max() else 0)
  expect writer_wait <= limit
  expect reader_waits.all(waited => waited <= limit + Duration.from_ms(writer.holds_for))
}
