# gust

A storage engine for wind turbine readings. It indexes them by wind speed, and borrows that index to
search by power. It learns which speed ranges hold each band of power, and keeps the readings that
don't fit, such as those of stopped turbines, on a separate exception list.

For a million sample readings, the mapping takes under 3 KB, and the exceptions 3% of the table.

## Running it

    stet build -o tmp/gust && cd tmp
    ./gust create farm
    ./gust sample 1000000 | ./gust insert farm
    ./gust search farm --power 2000..2500 --count

The search reports:

    plan: mapping (estimated 569 pages by mapping, 5,354 pages by scan)
    speeds: 7.760..8.990
    matches: 48,061 (294 from the exception list)
    read: 104,077 rows in 569 pages
    wasted: 56,016 rows, and 39 pages with no match

Without `--count`, it prints the matches as CSV, and the report on standard error.

    ./gust search farm --power ..0 --speed 6..20 > stopped.csv   # idle in a good wind
    ./gust search farm --power 2000..2500 --count --plan scan    # overrule the planner
    ./gust bands farm                                            # print the mapping
    ./gust check farm                                            # verify every page and reading

`insert` takes CSV from a file or standard input. It needs a header with the columns `turbine`,
`time` (RFC 3339), `speed` (m/s) and `power` (kW).

| Exit code | Meaning |
|-|-|
| 1 | The input or the folder was refused |
| 2 | The command line is wrong |
| 3 | A file couldn't be read or written, and an insert stored nothing |
| 4 | The database is damaged |
| 5 | The disk failed during the commit, so the batch may be stored. `check` prints the count |

## How it works
- **Storage** (`pager`, `tree`, `database`). The table and the exception list are copy-on-write B+
  trees in one file. A small manifest holds their roots and the mapping, and an insert commits all
  three by replacing it.
- **Searching** (`mapping`, `query`, `search`). A power range becomes its bands' speed ranges, plus a
  slice of the exception list. The planner counts each plan's pages from the trees' branches.
- **Learning** (`insert`, `learn`, `fit`, `layout`). Once inserts have made a band a quarter dearer
  to search, its ranges are fitted again, and it's split if that saves a fifth of the reading.

Ten million readings load in about 10 seconds, and one more then takes about 20 ms. A batch is held
in memory, at about 180 bytes a reading, and so are the matches that a search prints.

## What's proved
- Every power is in exactly one band.
- The mapping marks a reading as an exception exactly when its band's ranges don't cover it.
  Replacing some bands doesn't change that for readings in the others.
- If the exception list holds just the uncovered readings, a search that's rewritten as ranges plus
  exceptions selects each reading exactly as often as a scan does.
- Given the two estimates, the planner scans exactly when the mapping's is more pages.
- The page allocator never hands out a page twice, or one that it was told is in use. A commit syncs
  before it replaces the manifest.

## What's only tested or checked
- That the trees store and find their readings, that inserts keep the saved exception list exact and
  within a fifth of the table, and that the estimates equal the pages read. These are tested against
  plain lists. Searches of a million readings are also compared with awk's.
- That an insert is whole or absent after a kill, a power cut or a disk error, and that commands can
  run at the same time. These are simulated at each file operation, and real inserts are killed too.
- How well the bands are chosen. That affects speed and space, but not answers.
- Checksums are checked on every read, and new bands are checked to fit the place of the old ones.
