# Reviews

## 2027-01-08, of bbe234c (after `insert --skip-bad`)
**No new bug was found.** The known gap in naming skipped rows is real, and is first in the list below.

### What was tried
- About 31,000 random inserts with `--skip-bad` and removals, against a plain list, in pages of 256 to
  65,536 bytes, with ties, odd names, and the least and greatest numbers. After each, `check` passed, and
  the receipt, the skipped lines, both plans' matches, the estimates and `--count` were right.
- Odd CSV, with and without `--skip-bad`: byte-order marks, blank rows, repeated headers, cells of many
  lines and 100,000 columns. Also odd numbers, times and options.
- Over 300 real kills, six commands at once, 300 files with a flipped bit or cut short, a limit on file
  size, closed and full outputs, links, one database inside another, and a search piped into an insert.
- Twelve shapes of a million readings, ten million in pages of 256 and 4,096 bytes, 8,000 small inserts,
  and 520 daily batches of which the last 174 were kept. Nothing was slow. A million rows took 0.8 s,
  with or without a tenth bad.

Power cuts, and replacing a folder that's in use, weren't tried beyond the project's own tests.

### For the owner to decide
Each of these was seen, and could hurt a user, though it follows from what's written or is already an
open question.

1. **A batch can be stored with its bad rows unnamed.** This is NOTES.md's open question, and falls
   short of "no row is lost silently". With 20,000 rows, of which every tenth has no speed,
   `timeout 2 gust insert farm --skip-bad in.csv 2>&1 | (sleep 4; cat)` stored 18,000, named 706 of the
   2,000 and printed no receipt. So a slow reader, such as a pager, keeps the gap open for as long as it
   waits, and someone who interrupts the insert and tries again stores the batch twice. With
   `>/dev/full 2>&1`, as for a log on a full disk, an insert left out a row, said nothing and exited with 0.
2. **`--skip-bad` carries on past a second header, even one with another order.** Two files joined by
   `cat` can give this:

       turbine,time,speed,power
       T1,2026-01-01T00:00:00Z,5,100
       turbine,time,power,speed
       T2,2026-01-01T00:00:00Z,2000,8

   Line 3 is skipped for a bad time, and T2 is stored at 2,000 m/s and 8 kW, with exit code 0. A plain
   insert refuses the batch. Should a different header partway down refuse it here too?
3. **Half a row isn't always a bad row.** If a logger stops inside the last cell and then starts a new
   line, `T07,2026-01-01T00:00:00Z,8.5,23` is stored as 23 kW, where it meant 2,350. If it stops inside
   the first cell and doesn't start a new line, the next reading is stored under a name such as `T0T07`.
   The receipt says `0 skipped`. Both are valid rows, so a warning in README.md may be all that's possible.
   From a logger that quotes its cells, `"T07","2026-01` is broken quoting, and still refuses the day.
4. **Running gust under the backup lock can hang the database.** Start
   `flock -s farm sh -c 'sleep 1; gust check farm'`, where the sleep stands for the copy, and start an
   insert during that second. The check and the insert wait for each other, and later searches wait too,
   until one of the two is killed. After some seconds they say that they're waiting for a lock. README.md
   recommends the lock, and doesn't warn of this.
5. **README.md's backup command is only right the first time.** A second `flock -s farm cp -r farm backup`
   copies to `backup/farm`, as cp does. `backup` still holds the old readings, and `check` calls it ok.
6. **Exponents are treated unevenly.** A cell of `1E-3` is stored, and `--power 1e3` is accepted. A cell
   of `1e3` or `1.5E+03` is refused or skipped, as not "a number with at most 3 decimal places".

## 2027-01-08, of 75bf7ef (a second look, where the review above didn't go)
**Two bugs were found.** Both waste reads or space. No search gave a wrong answer, and no reading was lost.

### Bugs
1. **Searches don't recover when the bad data had powers of its own.** Here a logger writes -9999 for a
   missing power, and those readings are then removed:

       gust create farm
       gust sample 100000 | gust insert farm
       gust sample 1000000 --seed 2 | awk -F, -v OFS=, 'NR > 1 { $5 = -9999 } 1' | gust insert farm
       gust remove farm --power -9999
       gust search farm --power 7700..7800 --count

   The table holds just what it did after the first insert, so searches should cost about what they did
   then. NOTES.md says that "searches recover when bad data is gone", and README.md lists that as tested.
   The ticket for `remove` asked for it too, and in its example allowed `2000..2500` a sixth of a scan.

   | | Before the bad data | After its removal |
   |-|-|-|
   | Pages read for `7700..7800` | 21 | 135 |
   | Pages read for `6500..6600` | 27 | 155 |
   | Pages read for `2000..2500` | 66 | 164 |
   | Pages in a scan | 523 | 580 |
   | Bands | 51 | 13 |
   | Exceptions | 2,788 | 12,386 |

   After 30 more batches of 5,760 good readings, `7700..7800` still read over a fifth of the table. With
   ten times the readings, it went from 151 pages to 1,502. Bad powers of 0, or in watts or MW, do much
   the same. It takes a lot of bad data: with 500,000 bad readings that search read 125 pages, but with
   200,000 it recovered, as it did with 1,500,000.
2. **The exception list can be left in nearly empty pages.** Here a batch has its speeds in knots:

       gust create farm
       gust sample 200000 | gust insert farm
       gust sample 1000000 --seed 2 |
         awk -F, -v OFS=, 'NR > 1 { $4 = sprintf("%.2f", $4 * 1.94) } 1' | gust insert farm
       gust remove farm --id 200001..
       gust check farm

   NOTES.md says that a removal merges the pages "that it leaves under half full". A page holds about 190
   exceptions, so those that are left should take at most about 70. But the list went from 165,956
   exceptions in 891 pages to `6,751 exceptions in 366 pages`, which are a tenth full.

   Inserts can do it too. Insert `sample 400000 --seed 2` with every speed and power set to 0, and then
   `sample 100000`, and there are `2,931 exceptions in 348 pages`. After `remove --id ..400000`, the list
   has 351 pages and the table 540, though the list "never grows into another full index" (rule 5, whose
   fifth holds only in rows). `--power 100..7000` then scans, as the mapping would read 672 pages. A new
   database of the same readings has a list of 15 pages, and reads 362 for that search.

### What else was tried
- Ten kinds of bad data, in several amounts, inserted before, after or with good readings and then removed.
  Searches were compared with those of a database that never had it.
- An error or a signal at each file call of the built `create`, `insert`, `remove`, `search` and `check`,
  in about 3,500 runs. Every change was whole or absent, and no insert or removal gave a false exit code.
  The real syncs are in the right order for a power cut, but none was staged.
- Renaming, deleting and replacing the folder under an insert that was waiting or running.
- 30,000 generated CSV files against a separate parser, with and without `--skip-bad`, with quoted line
  breaks in extra cells, NULs and byte-order marks. Also odd names and times through a search and back
  into an insert, and mistyped removals.
- Databases written by 46b730c, from before `remove`, and that build on ones that this one had changed.
- A batch of 2.8 GB, and 52 million readings in a page file of 4.9 GB.
- FIFOs, non-blocking pipes, input that's already partly read, and paths that aren't UTF-8.

### For the owner to decide
The six cases above are still open, and this is one more.

7. **A search that's killed while it feeds an insert leaves part of a batch stored.** README.md warns that
   input which is cut exactly at the end of a line looks whole. For gust's own output, that's the usual
   cut. In `gust search a | gust insert b`, with three million readings, the search was killed 12 times
   while it printed. Each time the insert stored what had arrived, such as 218,442 readings, and exited
   with 0. Running the pipe again would store those twice. Should README.md say to copy through a file?
