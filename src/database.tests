import system { FakeDisk }

with Fs, Disk, FileInfo, FileControl = FakeDisk.new()

fn can_lock(shared: Bool) -> Bool {
  _ = io.lock("db/", 0s, shared) catch io.Error { reason: :busy, .. } { return false }
  true
}

test "a view keeps out only changes, and a change keeps out everything, until it ends" {
  create("db", 256)
  expect view("db", _ => can_lock(shared: true) and not can_lock(shared: false))
  expect change("db", (edit _opened, edit _free) => not can_lock(shared: true))
  expect can_lock(shared: false)
}
