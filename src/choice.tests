import ./calendar { first_day, last_day }
import ./counting
import ./definition { Answer }
import ./fixtures { both_kinds, consistent, plain }
import ./follow_up { Outcome }
import ./history { Statement }
import ./model { before, dated, job, stay }

fn follow_up_of(days_needed: Int, statements: [Statement], asked: [Event] = []) -> FollowUp? {
  (timeline, counted) = consistent(12, statements)
  definition = plain(both_kinds, days_needed: days_needed)
  range = counting.day_range(timeline, counted, definition)
  expect definition.answer(range) == :uncertain
  choose(timeline, counted, definition, asked)
}

test "the date that's likeliest to settle the question is asked about" {
  expect follow_up_of(50, [dated(0, 1, 5), dated(1, 30, 80), job(0, 1)])?.event == 1
  expect follow_up_of(50, [dated(0, 1, 60), dated(1, 75, 80), job(0, 1)])?.event == 0
}

test "settling the question matters more than narrowing the range" {
  // The first home could add 40 days and the second just 1, but the second is likelier to add any.
  homes = [dated(0, -100, 41), stay(none, 0), dated(1, 100, 101), stay(1, none)]
  expect follow_up_of(1, homes)?.event == 1
}

test "if nothing can settle it, the date that narrows the range most is asked about" {
  homes = [dated(0, 1, 11), stay(none, 0), dated(1, 30, 42), dated(2, 60, 70), stay(1, 2)]
  expect follow_up_of(34, homes)?.event == 1
}

test "a landmark is asked about if it bounds several spells" {
  // Both jobs ended before event 2, and event 2 is usually before the period.
  dates = [
    dated(0, -500, 5),
    dated(1, -500, 5),
    dated(3, -500, 5),
    dated(4, -500, 5),
    dated(2, -500, 5),
  ]
  expect follow_up_of(1, dates + [job(0, 1), job(3, 4), before(1, 2), before(4, 2)])?.event == 2
}

test "a date that settles the question from two days after a job is asked about" {
  // Unless the stay is over by day 11, either it or the second job takes an eleventh day.
  first_job = [dated(0, 1, 1), dated(1, 10, 10), job(0, 1)]
  rest = [dated(2, -100, 100), dated(3, -100, 100), dated(4, 1, 100), job(2, 3), stay(3, 4)]
  expect follow_up_of(11, first_job[..] + rest)?.event == 4
  expect outcomes(11, first_job[..] + rest) == [(1, 10, :no), (11, 11, :uncertain), (12, 100, :yes)]
}

test "a date that can't matter is passed over, even when no one reply narrows anything" {
  homes = [dated(0, 1, 70), dated(1, 71, 71), stay(none, 0), stay(0, 1)]
  dates = [2, 3, 4, 5].map(event => dated(event, 80, 100))
  expect follow_up_of(80, homes + dates + [job(2, 3), job(4, 5)])?.event == 2
}

test "a date that can't matter is passed over, even when no date shows any effect by itself" {
  // Only days 1 and 2 can be covered. The job takes one of them, and each stay has a stand-in.
  unrelated = dated(0, 1, 2)
  floating_job = [dated(1, 1, 2), dated(2, 1, 2), job(1, 2)]
  on_day_1 = [
    dated(3, 1, 2),
    dated(4, 1, 2),
    stay(none, 3),
    stay(none, 4),
    dated(5, 1, 2),
    stay(5, 6),
  ]
  on_day_2 = [dated(7, 2, 3), dated(8, 2, 3), stay(7, 9), stay(8, 9), dated(10, 2, 3), stay(6, 10)]
  fixed = [dated(6, 2, 2), dated(9, 3, 3)]
  asked = follow_up_of(2, [unrelated][..] + floating_job + on_day_1 + on_day_2 + fixed)

  // It's the first date that can matter: the job may take the day that no stay does.
  expect asked?.event == 1
  expect asked?.needs_more_dates() == true
}

test "a date that moves the count but can't change the answer is passed over" {
  // Only stay 1 or 2 can cover day 50, and then it covers every day that stay 0 could.
  first_half = [dated(0, 1, 40), dated(1, -999, 51), dated(2, -999, 51)]
  second_half = [dated(3, 51, 2000), dated(4, 51, 2000)]
  stays = [stay(none, 0), stay(none, 1), stay(none, 2), stay(3, none), stay(4, none)]
  expect follow_up_of(100, first_half[..] + second_half + stays)?.event == 1
}

test "an event with no date at all can be asked about" {
  expect follow_up_of(50, [stay(3, none)])?.event == 3
}

fn outcomes(days_needed: Int, statements: [Statement]) -> List<(Int, Int, Answer)> {
  chosen = follow_up_of(days_needed, statements) else panic("there's a date to ask about")
  chosen.outcomes.map(outcome => (Int(outcome.span.first), Int(outcome.span.last), outcome.answer))
}

test "the outcomes split the whole window where the answer changes" {
  expect outcomes(50, [stay(3, none)]) == [(first_day, 51, :yes), (52, last_day, :no)]
  expect outcomes(50, [dated(0, 1, 5), dated(1, 30, 80), job(0, 1)])
    == [(30, 49, :no), (50, 53, :uncertain), (54, 80, :yes)]
}

test "a date that's been asked about gives way, until they all have been" {
  statements = [dated(0, 1, 40), dated(1, 45, 80), job(0, 1)]
  best = follow_up_of(50, statements)
  expect best?.event == 0
  expect follow_up_of(50, statements, [0])?.event == 1
  expect follow_up_of(50, statements, [1]) == best
  expect follow_up_of(50, statements, [0, 1]) == best
  expect follow_up_of(50, statements, [1, 0]) == best
}

test "a date doesn't give way to one that's exact, or can't change the answer" {
  // Stay 1 moves the count, but only stay 0 can cover day 50.
  dates = [dated(0, 1, 60), dated(1, 1, 40), dated(2, 51, 51), dated(3, 1, 100)]
  stays = [stay(none, 0), stay(none, 1), stay(2, none)]
  expect follow_up_of(100, dates[..] + stays, [0])?.event == 0
}

test "a date gives way to one that can change the answer, but can't settle it alone" {
  next = follow_up_of(50, [dated(0, 1, 40), dated(1, 60, 80), job(0, 1)], [0])
  outcome = Outcome { span: Span { first: 60, last: 80 }, answer: :uncertain }
  expect next == FollowUp { event: 1, outcomes: [outcome], another_could_settle: true }
  expect next?.needs_more_dates() == false
}

test "if no one date can settle it, each that matters is asked about in turn" {
  // Stay 0 moves the count most, but can't change the answer.
  first_half = [dated(0, 1, 40), dated(1, -999, 51), dated(2, -999, 51)]
  second_half = [dated(3, 51, 2000), dated(4, 51, 2000)]
  stays = [stay(none, 0), stay(none, 1), stay(none, 2), stay(3, none), stay(4, none)]
  var asked = List<Event>()
  for _ in 0..5 {
    next = follow_up_of(100, first_half[..] + second_half + stays, asked) else panic("it's open")
    expect next.needs_more_dates()
    asked.push(next.event)
  }

  expect asked == [1, 2, 3, 4, 1]
}

test "a side job is asked about, though it only matters if the main job began late" {
  main_job = [dated(0, 1, 100), dated(1, 1, 100), job(0, 1)]
  side_job = [dated(2, 20, 20), dated(3, 21, 25), job(2, 3)]
  expect follow_up_of(50, main_job[..] + side_job, [0, 1])?.event == 3
}
