// A file of fixed-size pages. A page that's in use is never overwritten, so whatever was last
// committed stays whole however a write ends.
import crc
import io

// The smallest page still holds two readings, or several links of a tree.
pub type PageSize = Int where 256 <= it <= 65_536

// Where some bytes were written. The checksum is kept here and not in the page, so that it also
// catches a page that's intact but stale or misplaced.
pub data Address { page: u32, size: u32, checksum: u32 }

pub data Damaged { problem: Text }

pub type Pager { file: io.File, pub readonly page_size: PageSize }

pub fn Pager.new(take file: io.File, page_size: PageSize) -> Pager { Pager { file, page_size } }

pub fn Pager.read(self, address: Address) -> List<u8> {
  claim if succeeds { crc.crc32c(0, result) == address.checksum }

  var contents = @file.read_exact(Int(address.page) * @page_size, @page_size)
    else fail Damaged { problem: "page {address.page} is missing" }
  contents.truncate(address.size)
  if crc.crc32c(0, contents) != address.checksum {
    fail Damaged { problem: "page {address.page} fails its checksum" }
  }

  contents
}

// Writes to a free page. Nothing is durable until `sync`.
pub fn Pager.write(self, edit free: FreePages, take contents: List<u8>) -> Address {
  require contents.size <= @page_size

  // It writes just one page, which was free.
  claim before io.File.write_at(_, at, written) {
    at % @page_size == 0
      and written.size == @page_size
      and not (old free.taken).has(at / @page_size)
  }

  claim free.taken.has_all(old free.taken)
  claim if succeeds {
    free.taken.has(result.page) and io.File.write_at(at: result.page * @page_size) returned _
  }

  page = u32.of(free.allocate()) else fail @file.error(:too_large)
  address = Address { page, size: u32(contents.size), checksum: crc.crc32c(0, contents) }
  contents.grow_to(@page_size, 0)
  @file.write_at(Int(page) * @page_size, contents)
  address
}

pub fn Pager.sync(self) { @file.sync() }

// Frees the other pages, and cuts those at the end off the file. That does more than save space:
// what a file gained before a failed sync may never reach the disk, even if it's written again.
pub fn Pager.reclaim_all_but(self, in_use: [Int]) -> FreePages {
  claim before io.File.resize(_, size) {
    every page in in_use { (page + 1) * @page_size <= size }
  }

  claim if succeeds {
    every page in in_use { result.taken.has(page) }
  }

  end = if in_use.max() is some(last) { (last + 1) * @page_size } else { 0 }
  if @file.size() < end { fail Damaged { problem: "the page file is cut short" } }
  if @file.size() > end { @file.resize(end) }
  FreePages.all_but(in_use)
}

// Every page is free but those in `taken`, including all that are past the end of the file.
pub type FreePages { pub readonly taken: Set<Int>, next: Int = 0 }
  claim every method { @taken.has_all(old @taken) }

pub fn FreePages.all_but(in_use: [Int]) -> FreePages {
  claim every page in in_use { result.taken.has(page) }

  FreePages { taken: Set.of(in_use) }
}

// Takes the lowest free page, so that the file only grows when it has no gaps.
fn FreePages.allocate(edit self) -> Int {
  // No page is handed out while it's in use, or handed out twice.
  claim not (old @taken).has(result)
  claim @taken.has(result)

  while @taken.has(@next) { @next += 1 }
  @taken.add(@next)
  @next
}
