# Notes

## Rules that must always hold
1. Every stored reading is covered by its band's speed ranges, or else is on the exception list.
2. A search returns exactly the readings that a scan would, once each.
3. An insert or a removal is stored whole, along with its mapping, or not at all, even after a kill
   or a power cut. One that reported success is never lost.
4. The planner scans when the mapping is estimated to read more pages, and only then.
5. The exception list never grows into another full index: it's at most a fifth of the table's
   rows, and every change leaves its pages at least about a third full.
6. A damaged or missing file is reported, and never gives a wrong answer.
7. No reading is ever stored from a batch whose last line has no newline, even with `--skip-bad`.
8. A removal takes exactly the readings that the same search would have returned. Every other
   reading stays as it was, with its id.
9. No id is ever given to two readings, even if the first has been removed.
10. An insert with `--skip-bad` that succeeds stores exactly what a plain insert would, given the
    same input without its bad rows.
11. No row is lost silently: every bad row that an insert leaves out is counted and named. A batch
    is never stored unless all of them have been named, even after a kill.
12. No reading is stored from a batch that has a second, different header. A row is a header only if
    it's a bad row whose cells include all four column names, ignoring case, surrounding spaces and
    a byte-order mark. A row with only some of the names is just a bad row.

## Other rules

### Readings
- Readings can be added and removed, but not changed. One that's inserted twice is two rows.
- Ids count from 1 in the order of insertion. Matches are printed in that order, with times in UTC.
- Speed and power are exact, with up to three decimal places, and may be negative. In a cell or an
  option, an exponent has up to three digits.
- A time is cut to nine decimal places, and a leap second is stored as the second after it.
- A turbine's name is 1 to 64 bytes, so that a reading fits in the smallest page.

### Batches
- Extra columns are ignored, including `id`, and only they may share a name.
- A blank line is passed over, and so is a row of empty cells that's as wide as the header. Neither is
  a bad row, and neither saves a batch whose other rows are all bad.
- Empty input is refused for having no header.
- Of several faults, a missing final newline is reported first. With `--skip-bad`, broken quoting or
  a stray CR, even in a bad row, comes ahead of any bad row or second header. Of several headers that
  differ, the first is named.
- A skipped row gets one line, however much is wrong with it. If standard error fails partway,
  standard output gets all the lines. A row counts as named once a file or a pipe has taken its line.

### Options and output
- A malformed time, range or name, a `--since` that isn't earlier than `--before`, or a removal that's
  refused for its options exits with 2. The ends of `--id` may be zero or negative, but have no point.
- Writing out the least or the greatest number that can be stored is the same as leaving it out, so
  `remove` refuses a range from the one to the other.
- If `search` is given any option but `--turbine` twice, the last one counts.
- A removal that matches nothing succeeds, and one that empties the table leaves it usable.
- An insert's "in all" is the number of readings now stored, and not the last id.
- If the receipt of a change is lost, the command says so on standard error.
- With `--speed`, a scan reads only that part of the table.
- A wasted row is one that was read and not returned. The report leaves out the manifest, and the
  few branch pages that the planner looks at.

### Bands and exceptions
- Only inserts and removals learn bands, and searches never write. A band stays as it is until it's
  next learned, and the removals that lead to that add up, however many there are.
- If exceptions pass a fifth of the table, it's all learned again. If they're still over a sixth,
  one band covers everything, and searches gain nothing until the table has grown by a quarter, or
  about a fiftieth of its readings have been removed.
- One page isn't counted in judging how full the exception list is. An insert of no readings isn't a
  change, so it doesn't pack the list.

### Files and locks
- Pages are 4,096 bytes, unless `create --page-size` chooses from 256 to 65,536.
- Searches can run together. An insert or a removal waits for those that are running, and later ones
  wait for it. There's no other order, so a command can be overtaken while several changes are waiting.
- A database's folder can be reached through a link, but its two files can't be links themselves.
- The page file can be up to about twice the size of its contents after a large batch. A removal
  needs room for a new copy of what it keeps of the pages that it changes, and merges those that it
  leaves under half full. Later changes reuse the space that's freed, but the file needn't shrink.
  What a failed change added to the file stays until the next one.
