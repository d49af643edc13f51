// What one person remembers, and what it means for that to be true.
import ./calendar { Span, first_day, last_day }
import ./ordering { Event, Order, is_nearer }
import ./spells { Spell }

// An event happened on one of these days. `phrase` is how the person put it.
pub data VagueDate { event: Event, span: Span, phrase: Text }

// Of two events that are ordered, the earlier happened first, though perhaps on the same day.
pub type Statement = dated(VagueDate) | ordered(Order) | spell(Spell)

pub fn Statement.order(self) -> Order? {
  match self {
    :dated(_) => none
    :ordered(order) => order
    :spell(spell) => spell.order()
  }
}

fn Statement.names_events_below(self, count: Int) -> Bool {
  match self {
    :dated(date) => date.event < count
    :ordered(order) => order.earlier < count and order.later < count
    :spell(spell) => {
      if spell.start is some(start) and start >= count { return false }
      (spell.end else return true).event < count
    }
  }
}

// `events` holds each event's name. An event may have any number of vague dates.
pub data History {
  events: List<Text>,
  statements: List<Statement>,
  already_asked: List<Event> = [],  // This only bears on which follow-up question is picked.
}
  where every statement in statements { statement.names_events_below(events.size) },
    every event in already_asked { event < events.size }

pub fn History.spells_of(self, kinds: [Text]) -> List<Spell> {
  claim every spell: Spell {
    result.has(spell) == (@statements.has(:spell(spell)) and kinds.has(spell.kind))
  }

  var found = List<Spell>()
  for statement in @statements {
    if statement is :spell(spell) and kinds.has(spell.kind) { found.push(spell) }
  }

  found
}

// A reading gives each event one exact day, in a way that agrees with every statement.
pub spec fn History.is_reading(self, days: [Int]) -> Bool {
  days.size == @events.size
    and (every day in days { first_day <= day <= last_day })
    and (every statement in @statements {
      if statement is :dated(date) { date.span.first <= days[date.event] <= date.span.last }
    })
    and every statement in @statements {
      if statement.order() is some(order) { days[order.earlier] <= days[order.later] }
    }
}

// A sequence gives each event a place in line. There's none if the orders go around in a circle.
pub spec fn History.is_sequence(self, places: [Int]) -> Bool {
  places.size == @events.size
    and (every place in places { 1 <= place <= places.size })
    and every statement in @statements {
      if statement.order() is some(order) { places[order.earlier] < places[order.later] }
    }
}

pub spec fn History.is_consistent(self) -> Bool {
  (any days: List<Int> { @is_reading(days) }) and any places: List<Int> { @is_sequence(places) }
}

// Returns the history with one statement taken back.
pub fn History.without(self, at: Size) -> History {
  require at < @statements.size
  claim result.events == @events and result.statements == @statements.without(at)

  var statements = @statements
  _ = statements.remove(at)
  History { events: @events, statements, already_asked: @already_asked }
}

// Says that `longer` is about the same events, and has all of this history's statements.
pub spec fn History.is_part_of(self, longer: History) -> Bool {
  @events == longer.events and every statement in @statements { longer.statements.has(statement) }
}

// Says that `moved` is `days` with one event on another day, and the rest moved no further than
// they have to be in any reading.
pub spec fn History.is_least_move(self, event: Int, days: [Int], moved: [Int]) -> Bool {
  @is_reading(days) and @is_reading(moved) and 0 <= event < days.size and every rival: List<Int> {
    if @is_reading(rival) and rival[event] == moved[event] { is_nearer(days, moved, rival) }
  }
}
