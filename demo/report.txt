Definitions
  worked last week: at least 1 day of 7 (2021-03-08 to 2021-03-14)
  here most of last year: at least 184 days of 366 (2020-01-01 to 2020-12-31)

Ana
  Dates
    moved: 2020-03-01 to 2020-04-30
    hired: 2020-03-01 to 2020-04-30
    quit: 2020-12-01 to 2021-02-28
  Answers
    worked last week: no (0 days)
    here most of last year: yes (246 to 306 days)

Ben
  Dates
    moved: 2020-06-01 to 2020-08-31
    first shift: 2021-03-08 to 2021-03-14
    last shift: 2021-03-08 to 2021-03-14
  Answers
    worked last week: yes (1 to 7 days)
    here most of last year: uncertain (123 to 214 days)
      Ask when "moved" was
        if 2020-06-01 to 2020-07-01: yes
        if 2020-07-02 to 2020-08-31: no

Chloe
  Not classified, because these statements can't all be true
    "moved" was autumn 2020 (2020-09-01 to 2020-11-30)
    "hired" was early June 2020 (2020-06-01 to 2020-06-10)
    "moved" came before "wedding"
    "wedding" came before "hired"
