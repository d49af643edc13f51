// Looks for a case in which a date changes the answer, though it can't settle it alone.
import random
import ./calendar { Span }
import ./counting
import ./definition { DayRange, Definition }
import ./ordering { Event }
import ./settling { has_bearing }
import ./spells { Spell }
import ./timeline { Timeline }

// A search makes one move for each day of the average window, within these limits. That keeps its
// time near that of weighing one date's replies, which every report does for all the dates.
const fewest_moves = 1_500
const most_moves = 10_000

// How many rounds in a row may get no nearer, before the dates are scattered.
const patience = 4

// A reading, and the range of counts that the date in question gives there: on its own day, and on
// the first and the last that it could be.
data Trial { days: List<Int>, range: DayRange }

// How far a trial is from tipping the answer, compared field by field. First the date has to move
// the count at all, which is likelier the less the other spells cover, so until then `days` is the
// count. After that, it's how far the threshold is from the trial's range.
data Distance { is_count_fixed: Bool, days: Int }

Distance is Ordered

// The trial that a search moves on from, and how many rounds in a row have got no nearer.
data Search { current: Trial, idle_rounds: Int = 0, is_scattering: Bool = false }

// Lists the dates that may move a counted spell. No other can change the answer.
pub fn movable_dates(timeline: Timeline, counted: [Spell], definition: Definition) -> List<Event> {
  claim every event in result { event < timeline.earliest.size }

  ends = counted.filter_map(spell => spell.start) + counted.filter_map(spell => spell.end?.event)
  List<Event>.filled_by(timeline.earliest.size, event => event).filter(event => {
    delayed = timeline.most_delayed(event)
    advanced = timeline.most_advanced(event)
    timeline.is_vague_within(event, definition.reach())
      and ends.any(
        end => delayed[end] != timeline.earliest[end] or advanced[end] != timeline.latest[end]
      )
  })
}

// Trying every reading would take far too long. So this moves the dates about at random, and keeps
// each move that takes the event no further from tipping the answer. A true is certain, but a false
// only says that no such case was found.
pub fn finds_bearing(
  timeline: Timeline,
  counted: [Spell],
  definition: Definition,
  event: Event,
  movable: [Event],
) -> Bool {
  proved require every other in movable { other < timeline.earliest.size }
  claim if result { has_bearing(timeline, counted, definition, event) }

  if not movable.has(event) { return false }

  var search = Search { current: trial_of(timeline, counted, definition, event, timeline.earliest) }
  if search.current.tips_answer(definition) { return true }

  // The seed is fixed, so that a history always gets the same question.
  var rng = random.new(0), turns = copy movable
  for _ in 0..rounds_allowed(timeline, definition, movable) {
    invariant timeline.allows(search.current.days)

    search.start_round()
    rng.shuffle(edit turns)
    for other in turns {
      days = search.current.days
      day = draw_day(edit rng, distinct_days(timeline, definition, other), days, definition)
      if day == days[other] { continue }

      next = trial_of(timeline, counted, definition, event, timeline.after_move(days, other, day))
      if next.tips_answer(definition) { return true }
      if tips_on_the_way(timeline, counted, definition, event, other, search.current, next) {
        return true
      }

      search.consider(next, definition)
    }
  }

  false
}

// A round moves each movable date once.
fn rounds_allowed(timeline: Timeline, definition: Definition, movable: [Event]) -> Int {
  days_open = movable.sum(event => distinct_days(timeline, definition, event).size())
  moves = (days_open / movable.size).clamp(fewest_moves, most_moves)
  moves.ceil_div(movable.size)
}

// A search that has run out of patience starts afresh, by keeping every move for one round.
fn Search.start_round(edit self) {
  @is_scattering = @idle_rounds == patience
  @idle_rounds = if @is_scattering { 0 } else { @idle_rounds + 1 }
}

fn Search.consider(edit self, take next: Trial, definition: Definition) {
  (before, after) = (@current.distance(definition), next.distance(definition))
  if after < before { @idle_rounds = 0 }
  if @is_scattering or after <= before { @current = next }
}

fn trial_of(
  timeline: Timeline,
  counted: [Spell],
  definition: Definition,
  event: Event,
  take days: List<Int>,
) -> Trial {
  proved require timeline.allows(days) and event < days.size

  claim result.days == old days
  claim if result.tips_answer(definition) { has_bearing(timeline, counted, definition, event) }

  own = counting.in_reading(days, counted, definition)
  early = counting.in_reading(
    timeline.after_move(days, event, timeline.earliest[event]),
    counted,
    definition,
  )
  late = counting.in_reading(
    timeline.after_move(days, event, timeline.latest[event]),
    counted,
    definition,
  )
  Trial {
    days,
    range: DayRange { fewest: min(own, min(early, late)), most: max(own, max(early, late)) },
  }
}

// Says that the date in question gives a yes on one of its days, and a no on another.
fn Trial.tips_answer(self, definition: Definition) -> Bool {
  definition.answer(@range) == :uncertain
}

fn Trial.distance(self, definition: Definition) -> Distance {
  if @range.width() == 0 { return Distance { is_count_fixed: true, days: @range.most } }

  shortfall = definition.days_needed - @range.most
  excess = @range.fewest - definition.days_needed + 1
  Distance { is_count_fixed: false, days: max(shortfall, excess) }
}

// If moving `other` has turned the answer, this closes in on the two days between which it turns,
// where the event is likeliest to tip it too.
fn tips_on_the_way(
  timeline: Timeline,
  counted: [Spell],
  definition: Definition,
  event: Event,
  other: Event,
  before: Trial,
  after: Trial,
) -> Bool {
  proved require timeline.allows(before.days) and timeline.allows(after.days)
  proved require event < before.days.size and other < before.days.size
  claim if result { has_bearing(timeline, counted, definition, event) }

  if definition.answer(after.range) == definition.answer(before.range) { return false }

  days = before.days
  is_met = counting.in_reading(days, counted, definition) >= definition.days_needed
  var near = days[other], far = after.days[other]
  while (far - near).abs() > 1 {
    invariant timeline.admits(other, near) and timeline.admits(other, far)
    decreases (far - near).abs()

    middle = (near + far) / 2
    count = counting.in_reading(timeline.after_move(days, other, middle), counted, definition)
    if (count >= definition.days_needed) == is_met { near = middle } else { far = middle }
  }

  [near, far].any(stop => {
    trial = trial_of(timeline, counted, definition, event, timeline.after_move(days, other, stop))
    trial.tips_answer(definition)
  })
}

// Answers tend to turn at an end of a window, where two spells meet, or where a gap is just short
// enough. So most days are drawn from those.
fn draw_day(edit rng: random.Rng, window: Span, days: [Int], definition: Definition) -> Int {
  claim window.first <= result <= window.last

  match rng.below(5) {
    0 => window.first
    1 => window.last
    2 => rng.between(window.first, window.last)
    else => {
      beside = days[rng.below(days.size)] + rng.between(-1, 1) * (definition.gaps_up_to + 1)
      beside.clamp(window.first, window.last)
    }
  }
}

// Returns the event's window, with one day for all those on each side of the definition's reach.
fn distinct_days(timeline: Timeline, definition: Definition, event: Event) -> Span {
  (window, reach) = (timeline.window(event), definition.reach())
  Span {
    first: (reach.first - 1).clamp(window.first, window.last),
    last: (reach.last + 1).clamp(window.first, window.last),
  }
}
