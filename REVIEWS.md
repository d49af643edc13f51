# Reviews

## 2027-01-08, of 1f1fa56
No bug found. But a gap that NOTES.md names is commoner than it says, and is the first item below.

### What was tried
- 29,416 small uncertain questions, each with every possible `already_asked` list, against a new
  model that lists every reading. The ranges, the replies and "more than one date" were all right,
  and the date asked about could always change the answer. In 12 it wasn't the best such date: 11
  with a list (item 1), and 1 without, which NOTES.md allows by "nearly always".
- 30,000 everyday histories, of one to three jobs or absences last year, with "I don't know" as the
  reply to each question until one was repeated.
- Times, on life histories with undated events and periods of up to 120 years. The slowest took 5 s
  with 21 dates, and 12 s with 60. A period of 2,000 years, with 5 undated events, took 3 s.
- About 50 odd phrases, periods that go back from a month's end or a leap day, repeated JSON keys,
  nulls, control characters in names, a file that's cut short, doubled or linked, the report piped
  back in, and a full disk.
- The library, from another project: both ends of the calendar, the largest gap and thresholds, and
  a list with repeats. Nothing panicked.

### For the owner to decide
1. **An "I don't know" is asked about again, while a date that matters has never been asked about.**
   NOTES.md puts such misses at 1 in 400 small random questions. They ended at least 187 of the
   11,524 everyday interviews that were uncertain, or 1 in 62. That was 1 in 44 with both `in_a_row`
   and `gaps_up_to`, and 1 in 377 with neither. For example:

   ```json
   {"census_date": "2021-03-21", "kinds": ["work"], "definitions": [
     {"name": "q", "counts": ["work"], "period": "last year", "threshold": "most",
      "in_a_row": true, "gaps_up_to": "30 days"}]}
   ```
   ```json
   [{"name": "Ana",
     "dates": {"hired 1": ["January 2020"], "quit 1": ["April 2020"],
               "hired 2": ["mid 2020"], "quit 2": ["2020"]},
     "order": [["hired 1", "quit 1", "hired 2", "quit 2"]],
     "spells": [{"kind": "work", "from": "hired 1", "through": "quit 1"},
                {"kind": "work", "from": "hired 2", "through": "quit 2"}],
     "already_asked": ["hired 1", "hired 2", "quit 2"]}]
   ```
   The report says `Ask when "hired 2" was`. By the ticket, that should give way to "quit 1", which
   decides whether the two jobs make one run. If the other dates are 2020-01-10, 2020-05-04 and
   2020-09-02, the program itself says no for April 1 or 2, and yes for the rest of April. No answer
   or range is wrong, and I found no case in which the missed dates would have settled the question
   without a listed one.
2. **A repeated question looks just like a new one.** The report above doesn't say that "hired 2" has
   been asked about, or that it has nothing else to suggest. An interviewer who records the second
   "I don't know" as they did the first has the whole file refused, since the name is then in
   `already_asked` twice. Should the report mark a repeat?

## 2027-01-08, of 62fcca6
One bug found, and it's one of time. No answer was wrong. The two points above are still open.

### Bug: one more "I don't know" turns a report of 3 seconds into one of over 2 minutes
Ana has had ten jobs, and knows the years of each. She's been abroad three times, and only knows
that she last left before 2004. The question is "ever abroad", written as README.md advises:

```json
{"census_date": "2021-03-21", "kinds": ["abroad", "work"], "definitions": [
  {"name": "ever abroad", "counts": ["abroad"], "period": "past 120 years", "threshold": "any"}]}
```
This prints her history:
```python
import json

dates, spells = {}, []
for n in range(1, 4):
    dates |= {f"left {n}": [], f"back {n}": []}
    spells.append({"kind": "abroad", "from": f"left {n}", "until": f"back {n}"})
dates["left 3"] = ["before 2004"]
for n in range(1, 11):
    dates |= {f"hired {n}": [str(1970 + 4 * n)], f"quit {n}": [str(1973 + 4 * n)]}
    spells.append({"kind": "work", "from": f"hired {n}", "through": f"quit {n}"})
asked = ["back 3", "back 1", "back 2", "left 1", "left 2", "left 3"]
print(json.dumps([{"name": "Ana", "dates": dates, "spells": spells, "already_asked": asked}]))
```
That list is just the program's own questions, in the order that it asks them.

**The right answer** is the report that she gets with no list, within seconds. Her jobs aren't
counted, and no order ties them to her stays, so none of their dates can change the answer.
README.md only warns that a period "of many centuries can take seconds a history".

**The program** gives that report, but takes over two minutes:

| Input | Time |
|-|-|
| no list | 2 s |
| the first one to five names of the list | about 3 s each |
| **all six names** | **134 s and 161 s, in two runs** |
| all six, with five jobs | 37 s |
| all six, with no jobs | 0.1 s |
| all six, with each date abroad given as `1970 to census day` | 54 s |
| all six, with README.md's "a year abroad" as the definition | 16 s |

It isn't peculiar to her. I drew 201 life histories of up to 37 dates, with one question each about
`past 120 years`, and listed the birth and every date of the counted kind as asked. Run four at a
time, 11 took from 30 to 68 s, though ten of those took under 4 s with no list.

### What else was tried
- 75,976 histories of 2 to 14 dates, built from known days and then blurred into phrases, with three
  definitions each. They had ties, open dates, the questionnaire's own seasons, every start of the
  week, and census days around leap days. A fifth got one more random phrase, and 9,263 of those
  clashed. In the other four fifths, each true day was in its narrowed date, and a separate
  day-by-day count agreed with each range, answer and reply. Nothing panicked.
- The same histories through a build of 9f51124, from before `already_asked`. With no list, the
  reports were the same byte for byte. A random list changed nothing but the questions.
- Clashes: an event before itself, statements made twice, and circles in chains of 1,000 events,
  which took under a second.
- Times with a list on shorter periods: 52 weekly shifts last year, and 250 histories of 20 dates
  against `past 10 years`. Each took under half a second. 500 definitions for 200 people took 6 s.
- Seasons and names that look like the program's own words, characters that reverse or break a line,
  a byte order mark, CRLF, UTF-16, Latin-1, swapped files, a folder, pipes as files, and closed
  standard input or output.
