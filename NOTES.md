# Notes

## Open questions
None.

## Rules that must always hold
1. Every stored reading is covered by its band's speed ranges, or else is on the exception list.
2. A search returns exactly the readings that a scan would, once each.
3. An insert is stored whole, along with its mapping, or not at all, even after a kill or a power
   cut. One that reported success is never lost.
4. The planner scans when the mapping is estimated to read more pages, and only then.
5. The exception list never grows into another full index: it's at most a fifth of the table.
6. A damaged or missing file is reported, and never gives a wrong answer.
7. No reading is ever stored from a batch whose last line has no newline.

## Other rules
- Readings can be added, but not changed or removed.
- A reading that's inserted twice is two rows, each with its own id.
- One bad line refuses the whole batch. Extra columns are ignored, including `id`, and only they may
  share a name.
- A missing final newline is reported before anything else that's wrong with a batch. Empty input is
  refused for having no header.
- An insert that has stored its batch exits with 0. If its output is lost, it says so on standard
  error. Any other command whose output is lost exits with 3.
- Speed and power are exact, with up to three decimal places, and may be negative. A finer number is
  refused, and not rounded.
- A time is cut to nine decimal places, and a leap second is stored as the second after it.
- A turbine's name is 1 to 64 bytes, so that a reading fits in the smallest page.
- Pages are 4,096 bytes, unless `create --page-size` chooses from 256 to 65,536.
- Ids count from 1 in the order of insertion. Matches are printed in that order, with times in UTC.
- A range includes both ends. With `--speed`, a scan reads only that part of the table.
- A wasted row is one that was read and not returned. The report leaves out the manifest, and the
  few branch pages that the planner looks at.
- Inserts split bands, and searches never write.
- A band is split only if that saves a fifth of its reading. One cut has to do so, unless the band
  reads over a fifth of the table, when several may. A band stays as it is until it's next learned.
- If exceptions pass a fifth of the table, it's all learned again. If they're still over a sixth,
  one band covers everything, and searches gain nothing until the table has grown by a quarter.
- Searches can run together. An insert waits for those that are running, and later ones wait for it.
  There's no other order, so a command can be overtaken while several inserts are waiting.
- A command stays with the folder that it opened, even if that's renamed and another takes its name.
  The folder can be reached through a link, but its two files can't be links themselves.
- The page file can be up to about twice the size of its contents after a large batch. Later inserts
  reuse that space. What a failed insert added to the file stays until the next insert.
