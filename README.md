# Reference periods from vague dates

A census asks about set periods, such as last week or most of last year, but people may only remember
that they moved in summer. This program decides whether such half-remembered spells of work and
residence meet a census's time thresholds. It narrows the dates, finds the fewest and the most days
that could count, and answers yes, no or uncertain. If the answer is uncertain, it picks the date
that's most worth asking about. It's a library, with a small command for questionnaire teams.

## An example
The command reads two files. Save this as `questionnaire.json`, to ask who lived here for most of
last year:
```json
{
  "census_date": "2021-03-21",
  "kinds": ["work", "home"],
  "definitions": [
    {"name": "resident", "counts": ["home"], "period": "last year", "threshold": "most"}
  ]
}
```
Save this as `histories.json`. Mia moved here in summer, and was hired after that, in June or July:
```json
[{
  "name": "Mia",
  "dates": {"moved": ["summer 2020"], "hired": ["June 2020 to July 2020"]},
  "order": [["moved", "hired"]],
  "spells": [
    {"kind": "home", "from": "moved", "ongoing": true},
    {"kind": "work", "from": "hired", "ongoing": true}
  ]
}]
```
Build the program with `stet build`, and then run it:
```sh
tmp/main questionnaire.json histories.json
```
It prints this report. Mia can't have moved in August, since she'd been hired by then, but the answer
still depends on the day:
```text
Definitions
  resident: at least 184 days of 366 (2020-01-01 to 2020-12-31)

Mia
  Dates
    moved: 2020-06-01 to 2020-07-31
    hired: 2020-06-01 to 2020-07-31
  Answers
    resident: uncertain (154 to 214 days)
      Ask when "moved" was
        if 2020-06-01 to 2020-07-01: yes
        if 2020-07-02 to 2020-07-31: no
```
The folder [demo](demo) has a larger example, in which one history contradicts itself. Such a history
isn't classified, and the report lists the statements that clash.

Give `-` in place of the second file to read the histories from standard input. The exit code is 0 if
every history was classified, 1 if any contradicts itself, 2 for bad input, and 3 if output was lost.
A closed pipe, as with `| head`, ends it quietly with 141.

## The questionnaire
`kinds` lists every kind of spell that a history may have. Each definition names the kinds that it
`counts`, a period and a threshold.
- `threshold` is `any`, `most` (more than half), `all`, or a least number, such as `90 days`. The
  days needn't be in a row unless you ask for that, and a day that several spells cover counts once.
- A `period` needs a first day, and has to end on or before census day. Otherwise the questionnaire
  is refused, whatever the threshold. So write `this year to census day` for `this year`,
  `2016 to census day` for "since 2016", and `past 120 years` for "ever". A period that starts on
  0000-01-01 has no first day.
- Time grows with a period's length, so one of many centuries can take seconds a history.
- Weeks start on Monday, unless you add a line such as `"week_starts": "sunday"`.
- Spring is March to May, and summer, autumn (or fall) and winter follow, three months each. To
  replace them all, add `"seasons": [{"name": "monsoon", "first_month": 6, "last_month": 9}]`.

### Days in a row, and short absences
A definition has two optional settings, which work alone or together. These ask who has lived here
"continuously for twelve months, apart from short absences", and who has "ever lived abroad for a
year at a stretch":
```json
{"name": "resident", "counts": ["living here"], "period": "past 12 months", "threshold": "all",
 "in_a_row": true, "gaps_up_to": "30 days"},
{"name": "a year abroad", "counts": ["living abroad"], "period": "past 120 years",
 "threshold": "365 days", "in_a_row": true}
```
- A *gap* is a whole stretch of days that no counted spell covers, with a covered day on each side.
  So the time before someone first arrives, or after they leave for good, isn't one. One covered day
  splits a gap in two, and a spell that covers no days doesn't.
- Every day of a gap that's no longer than `gaps_up_to` counts, and no day of a longer one does.
- A gap is measured whole, but only its days inside the period count. So someone who's away on
  census day, and returns soon enough, is still resident.
- `gaps_up_to` is from `1 day` to `366 days`. The period, made that much wider on each side, mustn't
  reach 0000-01-01 or 9999-12-31.
- With `in_a_row`, the count is the longest run of counted days inside the period, short gaps
  included. Spells that meet or overlap make one run, even if they're of different counted kinds.

## The histories
Each history has a `name` and its `spells`, and may have `dates`, `order` and `already_asked`.
- `dates` lists each event, with all that was said of it. Add the reply to a follow-up question here,
  as in `"quit": ["2020", "after August 2020"]`. If nothing is known of a date, its list is empty.
- A date may be open, or after census day, since interviews often come later. Adding
  `census day or earlier` to a date rules out the later days, as in
  `"moved": ["this year", "census day or earlier"]`.
- `order` lists chains of events, earliest first. Events in order may still share a day, but orders
  and spells that go around in a circle are a contradiction.
- A spell starts `from` an event, or has `"always": true`. It runs `through` an event (a last day at
  work, which counts), or `until` one (a moving day, which doesn't), or has `"ongoing": true`. So a
  spell that runs `until` the day it began covers no days.
- A history can't state a length, and a spell's two ends have to be different events. So one shift
  "last week" counts as 1 to 7 days.

### When someone says "I don't know"
Add the event to their history's `already_asked`, and the next report moves on to the next best date:
```json
"dates": {"left": ["June 2020"], "back": ["early July 2020"]},
"already_asked": ["left"]
```
- The list may name any of the history's events, once each, in any order. It only changes which
  question is asked. Any reply, however vague, still goes under `dates`, and counts in full.
- The next date may be one that can't settle the question alone. Its only reply is then `uncertain`.
  The report says that it will take more than one date only if no date would do, asked about or not.
- If no other date is found that can change the answer, the best one is asked about again, and the
  line reads `Ask again when "left" was`. "Again" means that no other date was found for that
  definition, though another definition may still have a new question. Don't list the date a second
  time, since a name that's listed twice is refused.
- A list makes the report on a life history take at most about three times as long, or a second.

A date that could settle the question alone is never missed. But to be sure of the others would take
too long, so now and then a question is repeated while a date that could change the answer has never
been asked about. This is how often that ended a drawn interview, with "I don't know" as every reply.
The answers were all uncertain, each mix of `in_a_row` and `gaps_up_to` had about a quarter of them,
and the dates that matter were found by a separate, much longer search.

| History | Interviews that missed a date |
|-|-|
| one to three jobs or absences last year, in order, each date known to the year or better | 0 of 20,000 |
| one to three such jobs, which may overlap | 1 of 10,000 |
| four to eight such jobs or absences, in order | 7 of 2,000, all with `in_a_row` |
| a life of 3 to 15 counted spells, some of them undated | 3 of 100, all with `in_a_row` |

## Phrases for dates and periods
| Phrase | Its days |
|-|-|
| `2020-03-14`, `2020-03`, `March 2020`, `2020` | that day, month or year |
| `spring 2020`, `winter 2020/21` | that season |
| `early 2020`, `mid 2020`, `late 2020` | January to April, May to August, September to December |
| `early May 2020`, `mid May 2020`, `late May 2020` | the 1st to the 10th, the 11th to the 20th, the rest |
| `census day` | the census date |
| `this week`, `last week` (or `month`, `year`) | the calendar week that census day is in, or the one before |
| `past 7 days` (or `weeks`, `months`, `years`) | that long, up to and including census day |
| `A to B`, `before A`, `after A`, `A or earlier`, `A or later` | where A and B are any of the above |

## The library
Add this folder to a Stet project with `stet add DIR census/refperiods`. Its names are all in
[refperiods.stet](refperiods.stet). `assess` takes a `History` and some `Definition`s. Both are plain
data, which you can build yourself or read from JSON:
```stet
import census/refperiods

const questionnaire = `{"census_date": "2021-03-21", "kinds": ["home"], "definitions": [`
  + `{"name": "resident", "counts": ["home"], "period": "last year", "threshold": "most"}]}`
const histories = `[{"name": "Mia", "dates": {"moved": ["summer 2020"]},`
  + `"spells": [{"kind": "home", "from": "moved", "ongoing": true}]}]`

fn main() {
  census = refperiods.parse_questionnaire(questionnaire)
  for person in refperiods.parse_histories(histories, census) {
    :classified(found) = refperiods.assess(person.history, census.definitions) else continue
    for finding in found.findings {
      asked = finding.follow_up else continue
      event = person.history.events[asked.event]
      Console.print("{person.name}: {finding.answer.name}, so ask about {event}")
    }
  }
}
```
A `Definition` that you build yourself may have `in_a_row: true`, and a number of days such as
`gaps_up_to: 30`. They're false and 0 if you leave them out. The limits on periods and gaps are the
reader's, so it's assessed with whatever period and length of gap you give it.

A `History` that you build yourself may have a list such as `already_asked: [0]`, of positions in its
`events`. It's empty if you leave it out. To tell whether no one date would settle a question, call
the follow-up's `needs_more_dates()`, which allows for the dates in that list too. A question is a
repeat if its `event` is in the list.

## What's proved
A *reading* gives every event an exact day, in a way that agrees with all that was said. A history
*contradicts itself* if it has no reading, or if its orders and spells put events in a circle. Unless
they say otherwise, these are proved of the library's `assess`, with any settings and any list.

**The answers are right.** A classified history gets an answer for every definition, in their order.
A yes or a no holds for every reading, and an answer is uncertain only if two readings disagree. Each
range of days, and each narrowed date, takes in every reading, and some reading reaches each end.

**The ranges move the right way.** A more precise history, which keeps its events and spells and
allows no new reading, never has a wider range. Allowing longer gaps never lowers either end of a
range, and asking for days in a row never raises either.

**Contradictions are caught.** A history is classified exactly when it doesn't contradict itself.
Otherwise the statements that are reported are its own, they can't all be true, and without any one
of them the others agree.

**A question is worth asking.** Every uncertain answer, and no other, names a date. It isn't known to
the day, and in some reading, moving it turns the answer, with no other date moved unless the orders
force that. The replies list each day that it could be, once, with exactly the answer that the day
would give. `needs_more_dates()` is true exactly when no day of any one date would settle it.

**An "I don't know" only changes the question.** `already_asked` never changes a narrowed date, a
range, an answer or a clash. If a date outside the list could settle the question alone, such a date
is asked about. In the command, a question's words begin "Ask again when" exactly when its date is
in the list.

**Far-off days don't count.** In a questionnaire that's accepted, every period ends by census day,
and reaches neither end of the calendar, even with `gaps_up_to` days added on each side. A date
beyond the calendar would count just as its nearest end does. Moving a date from one day after
census day to another changes no count if a counted spell covers census day, or if both days are
more than `gaps_up_to` days after it.

**An entry that's accepted keeps what it says.** A definition keeps `in_a_row` and its kinds, all of
them known. It needs from one day to its whole period, and allows gaps exactly when `gaps_up_to` is
given, and then of 1 to 366 days. A spell keeps its kind and each end that it names, and an end is
open only if that was stated. `already_asked` keeps its events, all known and none repeated.

The library's functions are proved to give the same results and refusals as those that the command
calls. `assess` is proved never to loop forever, and the other proofs cover the calls that return.
They take the meaning of a reading from [src/history.stet](src/history.stet), of a covered day from
[src/spells.stet](src/spells.stet), and of a count from [src/definition.stet](src/definition.stet).
With neither setting, that count is proved to be the number of covered days.

## What's only tested
- **The choice of a date.** It's only tested that the date named is the best one to ask about. Among
  dates that can't settle the question alone, it sometimes isn't, and one may be missed, as the table
  above shows. It's also only tested that the order of `already_asked` means nothing, and that
  neighboring replies with the same answer are joined.
- **The rest of reading the files.** Tests check that phrases, thresholds and gaps become the right
  days, that a period or a gap within the limits is accepted, and that every definition, date, order,
  spell and list reaches `assess`.
- **The report.** Tests check that it says what `assess` found, with the question's words, and that
  the exit code is right.
- **Time and panics.** No proof limits how long `assess` takes, or rules out a panic. Indexes,
  arithmetic and that a `History` names only its own events are checked as it runs.

The tests run the whole command on small random files, and compare its report with a model that lists
every reading and shares no code with it. They draw everyday interviews for each mix of settings, and
at most 1 in 400 may miss a date that random readings show to matter. They compare phrases with a
calendar that's written out day by day.

A module's tests are beside it in src/, and the command's are in src/main.tests and src/command/. The
scripts in test/ try large inputs, limits on time, a full disk and this page's two examples. To check
everything, run `stet prove --thorough` and then `stet test --thorough --scripts`.
