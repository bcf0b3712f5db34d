# Notes

## Open questions
- Should a bad row with only some of the column names refuse the batch too? If a file that has no
  final newline is joined to another, the second header starts inside a cell, as in
  `...,5,100turbine,time,power,speed`. That row lacks one of the four names, so it's skipped, and the
  rows below it are read by the first header's columns.

## Rules that must always hold
1. Every stored reading is covered by its band's speed ranges, or else is on the exception list.
2. A search returns exactly the readings that a scan would, once each.
3. An insert or a removal is stored whole, along with its mapping, or not at all, even after a kill
   or a power cut. One that reported success is never lost.
4. The planner scans when the mapping is estimated to read more pages, and only then.
5. The exception list never grows into another full index: it's at most a fifth of the table's
   rows, and every change leaves its pages at least about a third full.
6. A damaged or missing file is reported, and never gives a wrong answer.
7. No reading is ever stored from a batch whose last line has no newline, even with `--skip-bad`.
8. A removal takes exactly the readings that the same search would have returned, or none if it
   doesn't commit. Every other reading stays as it was, with its id.
9. No id is ever given to two readings, even if the first has been removed.
10. An insert with `--skip-bad` that succeeds stores exactly what a plain insert would, given the
    same input without its bad rows.
11. No row is lost silently: every bad row that an insert leaves out is counted and named. A batch
    is never stored unless all of them have been named, even after a kill.
12. No reading is stored from a batch that has a second, different header.

## Other rules
- Readings can be added and removed, but not changed.
- A reading that's inserted twice is two rows, each with its own id.
- Without `--skip-bad`, one bad row refuses the whole batch. Extra columns are ignored, including
  `id`, and only they may share a name.
- A blank line is passed over, and so is a row of empty cells that's as wide as the header. Neither is
  a bad row, and neither saves a batch whose other rows are all bad.
- With `--skip-bad`, broken quoting or a stray CR refuses the batch even if it's in a bad row, and is
  reported ahead of any bad row or second header. Of several headers that differ, the first is named.
- A skipped row gets one line, however much is wrong with it. If standard error fails partway,
  standard output gets all the lines. A row counts as named once a file or a pipe has taken its line.
- A missing final newline is reported before anything else that's wrong with a batch. Empty input is
  refused for having no header.
- An insert or a removal that has committed exits with 0. If its output is lost, it says so on
  standard error. Any other command whose output is lost exits with 3.
- An insert's "in all" is the number of readings now stored, and not the last id.
- Speed and power are exact, with up to three decimal places, and may be negative. A finer number is
  refused, and not rounded. A cell may have an exponent of up to three digits, just as an option may.
- A time is cut to nine decimal places, and a leap second is stored as the second after it.
- A turbine's name is 1 to 64 bytes, so that a reading fits in the smallest page.
- Pages are 4,096 bytes, unless `create --page-size` chooses from 256 to 65,536.
- Ids count from 1 in the order of insertion. Matches are printed in that order, with times in UTC.
- A range includes both ends. With `--speed`, a scan reads only that part of the table.
- `--turbine`, `--since`, `--before` and `--id` change neither the plan nor the pages read.
- A malformed time or range, a name that isn't 1 to 64 bytes of UTF-8, or a `--since` that isn't
  earlier than `--before` exits with 2. The ends of `--id` may be zero or negative, but have no point.
- If `search` is given an option twice, the last one counts, except that `--turbine` adds a name.
- `remove` exits with 2 if it has no option, a range that's only `..`, or any option but `--turbine`
  twice. Writing out the least or the greatest number that can be stored is the same as leaving it out.
- A removal that matches nothing succeeds. One that empties the table leaves it usable.
- A wasted row is one that was read and not returned. The report leaves out the manifest, and the
  few branch pages that the planner looks at.
- Inserts and removals split bands, and searches never write.
- A band is learned again once the readings that it has lost could account for a quarter of its cost,
  or the readings that the whole table has lost come to a quarter of those now stored, whether they
  went in one removal or in many. So searches recover when bad data is gone, whatever its powers.
- A band is split only if that saves a fifth of its reading. One cut has to do so, unless the band
  reads over a fifth of the table, when several may. A band stays as it is until it's next learned.
- If exceptions pass a fifth of the table, it's all learned again. If they're still over a sixth,
  one band covers everything, and searches gain nothing until the table has grown by a quarter, or
  about a fiftieth of its readings have been removed.
- A change that would leave the exception list under two fifths full, not counting one page, writes
  it all again in full pages. An insert of no readings isn't a change.
- Searches can run together. An insert or a removal waits for those that are running, and later ones
  wait for it. There's no other order, so a command can be overtaken while several changes are waiting.
- A command stays with the folder that it opened, even if that's renamed and another takes its name.
  The folder can be reached through a link, but its two files can't be links themselves.
- The page file can be up to about twice the size of its contents after a large batch. A removal
  needs room for a new copy of what it keeps of the pages that it changes, and merges those that it
  leaves under half full. Later changes reuse the space that's freed, but the file needn't shrink.
  What a failed change added to the file stays until the next one.
