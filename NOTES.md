# Notes

## Open questions
- **When is a band split?** The spec names splitting beside searches, but commits the mapping with
  inserts. Only an insert can make a band wasteful, so inserts split bands, and searches never write.
- **Is a reading that's inserted twice one row or two?** Two, each with its own id. Refusing a
  repeated turbine and time would take another full index.

## Rules that must always hold
1. Every stored reading is covered by its band's speed ranges, or else is on the exception list.
2. A search returns exactly the readings that a scan would, once each.
3. An insert is stored whole, along with its mapping, or not at all, even after a kill or a power
   cut. One that reported success is never lost.
4. The planner scans when the mapping is estimated to read more pages, and only then.
5. The exception list never grows into another full index.
6. A damaged file is reported, and never gives a wrong answer.
