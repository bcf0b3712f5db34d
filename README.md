# gust

gust is a command that stores readings from wind turbines, and searches them by power without keeping
a full index on power. A reading has a turbine's name, a time, a wind speed and a power.

The readings are kept in order of wind speed, and power mostly rises and falls with the wind. So gust
divides power into bands, and learns which ranges of speed hold each band. That small table is the
mapping. Readings that don't fit it, such as those of stopped turbines, also go on an exception list.
A search by power reads just those ranges and part of that list, and finds exactly what a scan of the
whole table would.

## Getting started
From the top of this project, these commands build gust, make a database in the folder `farm`, fill
it with a million made-up readings, and count those between 2,000 and 2,500 kW:

    stet build -o tmp/gust && cd tmp
    ./gust create farm
    ./gust sample 1000000 | ./gust insert farm
    ./gust search farm --power 2000..2500 --count

The search reports that it read about a tenth of the pages that a scan would:

    plan: mapping (estimated 569 pages by mapping, 5,354 pages by scan)
    speeds: 7.760..8.990
    matches: 48,061 (294 from the exception list)
    read: 104,083 rows in 569 pages
    wasted: 56,022 rows, and 39 pages with no match

The examples below carry on from there, in order.

## Searching
Without `--count`, a search prints its matches as CSV, and its report on standard error.

    ./gust search farm --power ..0 --speed 6..20 > stopped.csv       # idle in a good wind
    ./gust search farm --turbine T07 --since 2026-06-01 > june.csv   # one turbine, from June on
    ./gust search farm --power 2000..2500 --count --plan scan        # overrule the planner
    ./gust bands farm                                                # print the mapping
    ./gust check farm                                                # verify the whole database

A reading has to satisfy all the options that are given. Only `--power` and `--speed` make a search
read fewer pages. The others narrow the answer, but change neither the plan nor the pages read.

| Option | Picks |
|-|-|
| `--power RANGE` | A range in kW, such as `2000..2500`, `7000..`, `..0` or `0`, with both ends included |
| `--speed RANGE` | A range in m/s |
| `--id RANGE` | A range of whole numbers |
| `--turbine NAME` | Exactly that name. Repeat it to allow several |
| `--since TIME` | That instant and later. TIME is RFC 3339, or a date, which means midnight UTC |
| `--before TIME` | Anything earlier than that instant |

To copy readings to another database, go through a file, and insert it only if the search succeeded:

    ./gust create idle
    ./gust search farm --power ..0 > idle.csv && ./gust insert idle idle.csv

**Don't pipe one into the other.** If the search in `gust search a | gust insert b` is killed, the
insert can store the part that had arrived, and exit with 0.

## Inserting
`insert` takes a batch of readings as CSV, from a file or standard input. It needs a header with the
columns `turbine`, `time` (RFC 3339), `speed` (m/s) and `power` (kW). A number may have an exponent,
as in `2.1784e+03`. The last line has to end in a newline (LF or CRLF), or the whole batch is refused,
as it may have been cut short. A file that's cut exactly at the end of a line can't be told from a
whole one.

One bad row refuses the whole batch, unless you pass `--skip-bad`. That leaves out each row that has
too few or too many cells, or a turbine, time, speed or power that can't be stored, and stores the rest:

    printf '%s\n' turbine,time,speed,power \
      T01,2027-01-05T00:00:00Z,8.2,2178.4 \
      T02,2027-01-05T00:00:00Z,,2350 \
      T03,2027-01-05T00:0 \
      T04,2027-01-05T00:00:00Z,11.1,5509.32 > logged.csv
    ./gust insert farm --skip-bad logged.csv

It names each bad row on standard error, by the line where it starts, and counts them in the receipt:

    gust: skipped line 3: speed: is empty, but must be a number with at most 3 decimal places
    gust: skipped line 4: a row has a different number of cells than the header
    inserted 2 readings, 1,000,002 in all, 2 skipped

The rows are named before anything is stored, so only the receipt says that the insert succeeded. If
standard error can't be written, they're named on standard output. If neither can, it exits with 3.
A slow reader holds up that insert, but no other command. A batch that's refused for its contents has
no rows named.

Nothing is rounded or filled in, and a skipped row uses no id. The batch is still refused if every row
is bad, or for a bad header, broken quoting, a stray CR, input that isn't UTF-8 or no final newline.

It's also refused for a second header that differs from the first, as when two files are joined. A
bad row counts as a header if its cells include all four column names, ignoring case, surrounding
spaces and a byte-order mark. One that repeats the first header, cell for cell, is skipped.

**`--skip-bad` can't notice these mistakes:**
- Half a row can be a valid row. If a logger stops in the middle of a power of `2350` and then starts
  a new line, the reading is stored with a power of `23`.
- If a file with no final newline is joined to another, the second header starts inside a cell, as in
  `...,8.4,2350turbine,time,power,speed`, and may not be recognized. Then it's skipped like any bad
  row, and the rows below it are read by the first header's columns.
- A second header with other names, such as `wind` for `speed`, isn't recognized either, with the
  same result.

## Removing
`remove` takes the same six options as `search`, and removes the readings that it would print. It's
refused if it has no option, a range that's only `..`, or any option but `--turbine` twice. `--id 1..`
empties the table. To correct a day, search for it, remove it, and insert it again:

    ./gust search farm --since 2026-03-01 --before 2026-03-02 > day.csv
    # Correct day.csv, and keep it until the insert has succeeded.
    ./gust remove farm --since 2026-03-01 --before 2026-03-02
    ./gust insert farm day.csv

The last two print:

    removed 5,760 readings, 994,242 left
    inserted 5,760 readings, 1,000,002 in all

The day's readings get new ids, since an id is never used again. Each command takes its own turn, so
don't let anything else insert readings for that day between the search and the removal.

## Backing up
A copy that's made during a change may be damaged, so take the database's lock while you copy it.
This is safe to repeat, and only replaces `backup` once the new copy has passed its check:

    rm -rf backup.new &&
      flock -s farm cp -r farm backup.new &&
      ./gust check backup.new &&
      rm -rf backup && mv backup.new backup

- **A plain `flock -s farm cp -r farm backup` is only right the first time.** A second run copies to
  `backup/farm`, and leaves `backup` old.
- **Don't run gust on `farm` under that lock,** as in `flock -s farm ./gust check farm`. If a change
  is waiting, the two wait for each other, and later searches hang too, until you kill one of the two.
- **Don't use hard links,** since changes write inside the page file.

A database from any earlier build still opens. Once this build has changed it, an older build may be
unable to read it, and then calls it damaged.

## Exit codes
| Exit code | Meaning |
|-|-|
| 1 | The input or the folder was refused |
| 2 | The command line is wrong |
| 3 | A file or the output couldn't be read or written, and nothing was inserted or removed |
| 4 | The database is damaged, or one of its files is missing |
| 5 | The disk failed during the commit, so the change may have been made. `check` prints the count |

## Size and speed
For a million sample readings, the mapping takes under 3 KB, and the exceptions 3% of the table.
With three or four turbine models, expect about 4 KB and 10%. Removing old readings every day makes
the bands finer, and for the sample that levels off at about 7 KB and 7%.

gust doesn't find the best bands for every fleet. With models of 3.6, 8 and 15 MW, a search 100 kW
wide within 2000..3000 or 4500..7200 reads under a quarter of the table. A search near a model's
rated power reads more, since its matches span many speeds.

Ten million readings load in about 10 seconds, and one more then takes about 20 ms. A batch is held
in memory, at about 180 bytes a reading, and so are a sample and the matches that a search prints.
Removing a day from ten million takes about a second, and removing half of them up to about 6.

## How it works
- **Input** (`batch`, `new_reading`). An insert's CSV is parsed, and accepted or refused,
  before the database is opened.
- **Storage** (`pager`, `tree`, `database`). The table and the exception list are copy-on-write B+
  trees in one file. A small manifest holds their roots and the mapping, and an insert or a
  removal commits all three by replacing it.
- **Searching** (`mapping`, `query`, `search`). A power range becomes its bands' speed ranges, plus a
  slice of the exception list. The planner counts each plan's pages from the trees' branches.
- **Removing** (`remove`, `tree_removal`). A removal scans the table, or the part within `--speed`.
  It packs what's left of the leaves that had matches into new ones, and writes new branches.
- **Learning** (`upkeep`, `learn`, `fit`, `layout`). Once a band is a quarter dearer to search than
  when it was learned, or has lost enough readings to account for a quarter of that cost, its ranges
  are fitted again. That also happens once the whole table has lost a quarter as many readings as it
  now has. The band is split if that saves a fifth of what its searches read. One cut has to save
  that much, unless the band reads over a fifth of the table, when several cuts may. An exception
  list that's left under two fifths full is written again in full pages.

## What's proved
`stet prove` proves the rules below for every input, whatever bands gust learns. They're about the
code that reads and writes the pages, and `src/tree_model.stet` defines what a tree holds. The proofs
share these limits:

- They assume that a page or a manifest reads back as it was written, or else the read fails, and
  that the lock keeps other commands out during a change. Both are only tested. If pages are small
  enough to share a disk sector, they also rely on a power cut harming only the bytes being written.
- It's only tested that CSV becomes the right readings, that options are read correctly, and that
  the right text, numbers and exit code come out.
- They don't promise that a command finishes. That valid commands succeed is only tested.

The rules are:

- **Every reading is covered or listed.** Every power is in exactly one band, and the exception list
  has just the readings that their bands' ranges don't cover. That's true of a new database, and
  every insert and removal keeps it true, even if it splits bands or starts over.
- **The exception list has few rows.** It never has over a fifth of the table's. How many pages they
  take is only tested.
- **An insert stores every reading that it accepts.** The table that it saves is the old one plus each
  of those readings, once, with the next ids. Which rows it accepts or skips is only tested.
- **A removal takes just what a search finds.** The table that it saves is the old one without the
  readings that satisfy its options. Every other is unchanged, with its id.
- **A change commits in one step.** An insert or a removal replaces the manifest once, after syncing
  the pages and before printing its receipt. If that save succeeds, so does the command, even if its
  output is lost.
- **No id is given to two readings.** No two stored readings share an id, and none is above the count
  of ids used. That's true of a new database, and every command keeps it true. No command lowers that
  count, and any reading that it adds has an id above it.
- **A batch with no final newline is never stored.** If the input's last byte isn't a newline, the
  insert commits nothing.
- **Broken quoting is never skipped.** The parser for `--skip-bad` only accepts a batch that's valid
  CSV throughout, with no stray CR.
- **Skipped rows are named before their batch is stored.** Nothing is committed until standard error
  or standard output has taken the whole text that names them. It's passed on to be printed at most
  once, after the batch is accepted and before the database is opened. That the text has the right
  line for each row is only tested.
- **A search is exact.** By either plan, the readings that it passes on to be printed are just the
  stored ones that satisfy its options, once each. The number that `--count` gives is only tested.
- **The planner is obeyed.** Without `--plan`, a search scans exactly when the mapping's estimate is
  more pages. Working out the estimates is only tested.
- **Committed pages are left alone.** A change starts with every page of both trees marked as taken.
  Those aren't cut off the file, and each write is to one page that isn't taken.
- **A command keeps to one folder.** It opens the folder once, and reaches the database's files only
  through that.

## What's checked as it runs
- Each page and manifest has to pass its checksum before it's decoded. It's proved that this check
  is made, but a 32-bit checksum can miss damage, and a command only checks the pages that it reads.
- With `--skip-bad`, the good and bad rows have to add up to a separate count of the input's rows, or
  the insert stops before it commits. It's proved that this count has every row that isn't empty.
- New bands have to fit the place of the old ones, or the change stops before it commits.
- `check` verifies what the proof of a search starts from: that each link in a tree is true to its
  page, and that the exception list is exact. It's proved to say "ok" only after its audit has
  passed. What the audit finds is only tested.

## What's only tested
`stet test --scripts` tries each of these on many cases, but none of them is proved.

- An insert or a removal is whole or absent after a kill, a power cut or a disk error. These are
  simulated at each file operation, and real commands are killed too.
- Commands can run at the same time. The tests run two at once, a search or a check beside two
  inserts, and a search beside a removal and an insert. Searches that keep overlapping don't hold off
  a change, and a command whose folder is replaced acts wholly on the old one or the new.
- Damage is reported, with no rows printed. It's tried in every page of a database whose trees both
  have branches, in every bit of a manifest, and by cutting files short or removing them.
- `create` recognizes a database that's already there. It's proved to save nothing if it does.
- The estimates equal the pages read, and a report's rows, pages and wasted reads agree with what the
  disk was asked for. Turbine, time and id don't change which pages are read.
- Options and CSV are parsed correctly, a removal that may be a slip is refused, and matches are
  printed correctly and in order. Inserts, removals and searches are compared with plain lists, and
  with awk for a million readings.
- `--skip-bad` stores what a plain insert would without the bad rows, and names just those, by the
  right lines. It's compared with plain inserts on generated batches, and on a million rows. It
  refuses a bad header, or rows that are all bad, as a plain insert does.
- A second header refuses the batch just when it differs. That's tried on generated files, joined.
- Each band's counts are true, and a database from before removals opens and carries on.
- Searches recover once bad data is removed, a removal packs the table, and the files stop growing
  when each new day replaces the oldest.
- Every change leaves the exception list at least about a third full. For the sample, in default
  pages, that's at most one page per 60 exceptions, plus three.
- The trees stay in order, and the bands are well chosen. Those affect speed and space, but not
  answers. Bands are tried on thirty small fleets of up to four models, and on three mixed fleets of
  a million readings, in one batch and in fifty.
