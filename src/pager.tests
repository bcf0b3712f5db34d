import system { FakeDisk }
import ./fixtures { open_pager }

with Fs, Disk, FileInfo, FileControl = FakeDisk.new()

test "writes fill the gaps between the pages in use, and read back" {
  pager = open_pager(256)
  var free = FreePages.all_but([0, 2])
  first = pager.write(edit free, "one".bytes)
  second = pager.write(edit free, List.filled(256, u8(7)))
  expect (first.page, second.page) == (1, 3)
  expect pager.read(first) == "one".bytes
  expect pager.read(second) == List.filled(256, u8(7))
}

test "a page that was replaced or cut off is reported" {
  pager = open_pager(256)
  var free = FreePages.all_but([]), also_free = FreePages.all_but([])
  address = pager.write(edit free, "one".bytes)
  _ = pager.write(edit also_free, "two".bytes)
  expect pager.read(address) fails Damaged { problem: "page 0 fails its checksum" }

  pager.file.resize(100)
  expect pager.read(address) fails Damaged { problem: "page 0 is missing" }
  expect pager.reclaim_all_but([0]) fails Damaged { problem: "the page file is cut short" }
}
