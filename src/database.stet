// A database is a folder with two files. The trees are in the page file, and the manifest has their
// roots and the mapping. A change writes to free pages, and commits by replacing the manifest, so
// there's nothing to recover after a kill.
import bytes { Bytes }
import crc
import io
import ./mapping { Mapping }
import ./pager { Damaged, FreePages, PageSize, Pager }
import ./reading { Reading }
import ./tree { Store, Tree }

pub data Manifest {
  page_size: PageSize,
  readings: Tree = Tree { order: :speed },
  exceptions: Tree = Tree { order: :power },
  mapping: Mapping = Mapping(),
  removed_ever: Int = 0,  // How many readings have been removed since the database was made.
}

Manifest is Bytes {
  is_saved = true
  removed_ever as "removed_rows"  // It's saved under the name that it first had.
}

// Each id so far went to a reading that's either stored or removed. Claims use `ids_used`.
pub fn Manifest.last_id(self) -> Int { @readings.rows() + @removed_ever }

pub spec fn Manifest.keeps_rules(self, store: Store) -> Bool {
  @is_exact(store) and @has_few_exceptions(store) and @has_unique_ids(store)
}

// Each stored reading is covered by its band's ranges, or else is on the exception list, which has
// nothing more.
pub spec fn Manifest.is_exact(self, store: Store) -> Bool { @is_exact_with([], store) }

// The same, once these exceptions have been added to the list.
pub spec fn Manifest.is_exact_with(self, unwritten: [Reading], store: Store) -> Bool {
  @has_sound_trees(store) and every reading: Reading {
    @exceptions.contents(store).count_of(reading) + unwritten.count_of(reading)
      == if @mapping.covers(reading) { 0 } else { @readings.contents(store).count_of(reading) }
  }
}

pub spec fn Manifest.has_few_exceptions(self, store: Store) -> Bool {
  5 * @exceptions.contents(store).size <= @readings.contents(store).size
}

// No two stored readings share an id, and none has an id that's yet to be given out.
pub spec fn Manifest.has_unique_ids(self, store: Store) -> Bool {
  stored = @readings.contents(store)
  every reading in stored {
    reading.id <= @ids_used() and stored.count_of(reading) == 1 and every other in stored {
      if other.id == reading.id { other == reading }
    }
  }
}

// Every id that was used stays used, and any reading with such an id was already stored.
pub spec fn Manifest.reuses_no_id(self, earlier: Manifest, store: Store) -> Bool {
  @ids_used() >= earlier.ids_used() and every reading in @readings.contents(store) {
    reading.id > earlier.ids_used() or earlier.readings.contents(store).has(reading)
  }
}

// This repeats `last_id` on purpose, so don't merge them. The code numbers readings from that, and
// the claims check it against this, so a slip in either one fails a proof.
pub spec fn Manifest.ids_used(self) -> Int { @readings.rows() + @removed_ever }

pub spec fn Manifest.has_sound_trees(self, store: Store) -> Bool {
  @readings.order == :speed
    and @readings.is_sound(store)
    and @exceptions.order == :power
    and @exceptions.is_sound(store)
}

pub data Database { pager: Pager, manifest: Manifest }

pub type FolderError = no_database | has_database

// Saving the manifest failed, perhaps after it had replaced the old one.
pub data CommitInDoubt { cause: io.Error }

const manifest_name = "gust.manifest"
const pages_name = "gust.pages"

pub fn create(path: Path, page_size: PageSize) {
  // It never replaces a database, even a damaged one.
  claim before save_manifest(_, _) { last has_database returned false }

  folder = open_folder(path, :create)
  _lock = folder.lock()
  if has_database(folder) { fail FolderError.has_database }

  _ = folder.open_to_write(pages_name)
  save_manifest(folder, Manifest { page_size })
}

// An empty page file with no manifest doesn't count, as that's what an interrupted `create` leaves.
fn has_database(folder: io.Folder) -> Bool {
  has_pages = folder.stat(pages_name) is some(stat) and stat.size > 0
  has_pages or folder.stat(manifest_name) is not none
}

// Readers share the lock. It keeps a change from reusing the pages that they're reading.
pub fn view<T: Owned, E>(path: Path, look: fn(Database) -> T fails E | io.Error | Damaged) -> T {
  folder = open_existing(path, :view)
  _lock = lock_in_turn(folder, :view)
  manifest = load_manifest(folder)
  look(Database { pager: Pager(open_pages(folder, :view), manifest.page_size), manifest })
}

// Commits all that `apply` does, or none of it.
pub fn change<T: Owned, E>(
  path: Path,
  apply: fn(edit Database, edit FreePages) -> T fails E | io.Error | Damaged,
) -> T {
  claim before Pager.reclaim_all_but(_, _) { io.Folder.sync returned _ }
  claim if succeeds { Database.commit returned _ }

  folder = open_existing(path, :change)
  _lock = lock_in_turn(folder, :change)
  manifest = load_manifest(folder)

  // The last change may have been killed before its manifest was durable. If a power cut brought
  // back the one before it, that would need the pages that now look free.
  folder.sync()

  file = open_pages(folder, :change)
  var database = Database { pager: Pager(file, manifest.page_size), manifest }
  var free = database.pager.reclaim_all_but(database.pages_in_use())
  outcome = apply(edit database, edit free)
  database.commit(folder)
  outcome
}

fn Database.commit(self, folder: io.Folder) {
  // The manifest never points to pages that a power cut could lose.
  claim before io.Folder.save(_) { io.File.sync returned _ }
  claim if succeeds { io.Folder.save(durable: true) returned _ }

  @pager.sync()
  save_manifest(folder, @manifest) catch cause { fail CommitInDoubt { cause } }
}

// There's no saved list of free pages, so a kill can't leak one.
fn Database.pages_in_use(self) -> List<Int> {
  claim every store: Store {
    if succeeds and store.matches_disk() and @manifest.has_sound_trees(store) {
      @manifest.readings.lies_on(result, store) and @manifest.exceptions.lies_on(result, store)
    }
  }

  links = @manifest.readings.links(@pager) + @manifest.exceptions.links(@pager)
  links.map(link => Int(link.address.page))
}

type Access = create | view | change

// A command keeps to the folder that this finds, even if it's renamed and another takes its place.
fn open_folder(path: Path, access: Access) -> io.Folder {
  match access {
    :create => io.Folder.open_or_create(path)
    :view => io.Folder.open_to_read(path)
    :change => io.Folder.open_to_edit(path)
  }
}

fn open_existing(path: Path, access: Access) -> io.Folder {
  open_folder(path, access) catch io.Error { reason: :missing, .. } { fail FolderError.no_database }
}

// Views that kept overlapping would hold the folder's lock forever. So each caller also locks the
// page file for as long as it's waiting, which lets a change keep later views behind it.
fn lock_in_turn(folder: io.Folder, access: Access) -> io.Lock {
  shared = access == :view
  turnstile = try_open_pages(folder, access)
  if turnstile is some(file) { file.lock(shared: shared) }
  folder.lock(shared: shared)
}

fn open_pages(folder: io.Folder, access: Access) -> io.File {
  try_open_pages(folder, access) else fail Damaged { problem: "the page file is missing" }
}

fn try_open_pages(folder: io.Folder, access: Access) -> io.File? {
  {
    if access == :view { return folder.open(pages_name) }
    folder.open_to_write(pages_name, create: false)
  } catch io.Error { reason: :missing, .. } {
    none
  }
}

// The file is a four-byte checksum, and then the manifest.
fn save_manifest(folder: io.Folder, manifest: Manifest) {
  encoded = bytes.encode(manifest)
  folder.save(manifest_name, concat([crc.crc32c(0, encoded).le_bytes(), encoded]))
}

fn load_manifest(folder: io.Folder) -> Manifest {
  claim before bytes.try_decode<Manifest>(encoded) {
    last io.Folder.read returned file
      and file.le32(0) == crc.crc32c(0, encoded)
      and encoded == file[4..]
  }

  saved = folder.read(manifest_name) catch io.Error { reason: :missing, .. } {
    if has_database(folder) { fail Damaged { problem: "the manifest is missing" } }
    fail FolderError.no_database
  }

  is_intact = saved.le32(0) is some(checksum) and checksum == crc.crc32c(0, saved[4..])
  if not is_intact { fail Damaged { problem: "the manifest fails its checksum" } }
  bytes.try_decode<Manifest>(saved[4..])
    else fail Damaged { problem: "the manifest can't be decoded" }
}
