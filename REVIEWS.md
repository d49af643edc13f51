# Reviews

## 2027-01-08, of 1f1fa56
No bug found. But a gap that NOTES.md names is commoner than it says, and is the first item below.

### What was tried
- 29,416 small uncertain questions, each with every possible `already_asked` list, against a new
  model that lists every reading. The ranges, the replies and "more than one date" were all right,
  and the date asked about could always change the answer. In 12 it wasn't the best such date: 11
  with a list (item 1), and 1 without, which NOTES.md allows by "nearly always".
- 30,000 everyday histories, of one to three jobs or absences last year, with "I don't know" as the
  reply to each question until one was repeated.
- Times, on life histories with undated events and periods of up to 120 years. The slowest took 5 s
  with 21 dates, and 12 s with 60. A period of 2,000 years, with 5 undated events, took 3 s.
- About 50 odd phrases, periods that go back from a month's end or a leap day, repeated JSON keys,
  nulls, control characters in names, a file that's cut short, doubled or linked, the report piped
  back in, and a full disk.
- The library, from another project: both ends of the calendar, the largest gap and thresholds, and
  a list with repeats. Nothing panicked.

### For the owner to decide
1. **An "I don't know" is asked about again, while a date that matters has never been asked about.**
   NOTES.md puts such misses at 1 in 400 small random questions. They ended at least 187 of the
   11,524 everyday interviews that were uncertain, or 1 in 62. That was 1 in 44 with both `in_a_row`
   and `gaps_up_to`, and 1 in 377 with neither. For example:

   ```json
   {"census_date": "2021-03-21", "kinds": ["work"], "definitions": [
     {"name": "q", "counts": ["work"], "period": "last year", "threshold": "most",
      "in_a_row": true, "gaps_up_to": "30 days"}]}
   ```
   ```json
   [{"name": "Ana",
     "dates": {"hired 1": ["January 2020"], "quit 1": ["April 2020"],
               "hired 2": ["mid 2020"], "quit 2": ["2020"]},
     "order": [["hired 1", "quit 1", "hired 2", "quit 2"]],
     "spells": [{"kind": "work", "from": "hired 1", "through": "quit 1"},
                {"kind": "work", "from": "hired 2", "through": "quit 2"}],
     "already_asked": ["hired 1", "hired 2", "quit 2"]}]
   ```
   The report says `Ask when "hired 2" was`. By the ticket, that should give way to "quit 1", which
   decides whether the two jobs make one run. If the other dates are 2020-01-10, 2020-05-04 and
   2020-09-02, the program itself says no for April 1 or 2, and yes for the rest of April. No answer
   or range is wrong, and I found no case in which the missed dates would have settled the question
   without a listed one.
2. **A repeated question looks just like a new one.** The report above doesn't say that "hired 2" has
   been asked about, or that it has nothing else to suggest. An interviewer who records the second
   "I don't know" as they did the first has the whole file refused, since the name is then in
   `already_asked` twice. Should the report mark a repeat?
