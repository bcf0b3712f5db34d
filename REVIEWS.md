# Reviews

## 2027-01-08, of bbe234c (after `insert --skip-bad`)
**No new bug was found.** The known gap in naming skipped rows is real, and is first in the list below.

### What was tried
- About 31,000 random inserts with `--skip-bad` and removals, against a plain list, in pages of 256 to
  65,536 bytes, with ties, odd names, and the least and greatest numbers. After each, `check` passed, and
  the receipt, the skipped lines, both plans' matches, the estimates and `--count` were right.
- Odd CSV, with and without `--skip-bad`: byte-order marks, blank rows, repeated headers, cells of many
  lines and 100,000 columns. Also odd numbers, times and options.
- Over 300 real kills, six commands at once, 300 files with a flipped bit or cut short, a limit on file
  size, closed and full outputs, links, one database inside another, and a search piped into an insert.
- Twelve shapes of a million readings, ten million in pages of 256 and 4,096 bytes, 8,000 small inserts,
  and 520 daily batches of which the last 174 were kept. Nothing was slow. A million rows took 0.8 s,
  with or without a tenth bad.

Power cuts, and replacing a folder that's in use, weren't tried beyond the project's own tests.

### For the owner to decide
Each of these was seen, and could hurt a user, though it follows from what's written or is already an
open question.

1. **A batch can be stored with its bad rows unnamed.** This is NOTES.md's open question, and falls
   short of "no row is lost silently". With 20,000 rows, of which every tenth has no speed,
   `timeout 2 gust insert farm --skip-bad in.csv 2>&1 | (sleep 4; cat)` stored 18,000, named 706 of the
   2,000 and printed no receipt. So a slow reader, such as a pager, keeps the gap open for as long as it
   waits, and someone who interrupts the insert and tries again stores the batch twice. With
   `>/dev/full 2>&1`, as for a log on a full disk, an insert left out a row, said nothing and exited with 0.
2. **`--skip-bad` carries on past a second header, even one with another order.** Two files joined by
   `cat` can give this:

       turbine,time,speed,power
       T1,2026-01-01T00:00:00Z,5,100
       turbine,time,power,speed
       T2,2026-01-01T00:00:00Z,2000,8

   Line 3 is skipped for a bad time, and T2 is stored at 2,000 m/s and 8 kW, with exit code 0. A plain
   insert refuses the batch. Should a different header partway down refuse it here too?
3. **Half a row isn't always a bad row.** If a logger stops inside the last cell and then starts a new
   line, `T07,2026-01-01T00:00:00Z,8.5,23` is stored as 23 kW, where it meant 2,350. If it stops inside
   the first cell and doesn't start a new line, the next reading is stored under a name such as `T0T07`.
   The receipt says `0 skipped`. Both are valid rows, so a warning in README.md may be all that's possible.
   From a logger that quotes its cells, `"T07","2026-01` is broken quoting, and still refuses the day.
4. **Running gust under the backup lock can hang the database.** Start
   `flock -s farm sh -c 'sleep 1; gust check farm'`, where the sleep stands for the copy, and start an
   insert during that second. The check and the insert wait for each other, and later searches wait too,
   until one of the two is killed. After some seconds they say that they're waiting for a lock. README.md
   recommends the lock, and doesn't warn of this.
5. **README.md's backup command is only right the first time.** A second `flock -s farm cp -r farm backup`
   copies to `backup/farm`, as cp does. `backup` still holds the old readings, and `check` calls it ok.
6. **Exponents are treated unevenly.** A cell of `1E-3` is stored, and `--power 1e3` is accepted. A cell
   of `1e3` or `1.5E+03` is refused or skipped, as not "a number with at most 3 decimal places".
