// Reads people's histories from JSON.
import json { Json }
import ./history { History, Statement, VagueDate }
import ./input { InvalidInput, check_kind, read_phrase, refuse_repeats }
import ./ordering { Event, Order }
import ./questionnaire { Questionnaire }
import ./spells { End, Spell }

pub data Respondent { name: Text, history: History }

data HistoryEntry is Json {
  name: Text,
  dates: Map<Text, List<Text>> = Map(),  // Each event, with all that was said of when it happened.
  order: List<Chain> = [],
  spells: List<SpellEntry>,
  already_asked: List<Text> = [],
}

type Chain = List<Text> where it.size >= 2, "must name at least two events"

// An open end has to be stated, since a date that was just left out would give an unfounded yes.
data SpellEntry {
  kind: Text,
  from: Text?,
  always: Bool = false,
  through: Text?,
  until: Text?,
  ongoing: Bool = false,
}

pub fn parse(source: [u8], census: Questionnaire) -> List<Respondent> {
  entries = json.decode_strict<List<HistoryEntry>>(source) catch e {
    fail InvalidInput { message: "{e}" }
  }

  refuse_repeats("history", entries.map(entry => entry.name))

  entries.map(entry => {
    history = entry.resolve(census) catch e { fail e.inside("history", entry.name) }
    Respondent { name: entry.name, history }
  })
}

fn HistoryEntry.resolve(self, census: Questionnaire) -> History {
  var events = List<Text>(), statements = List<Statement>()
  for name, phrases in @dates {
    for phrase in phrases {
      span = read_phrase(census.vocabulary, phrase) catch e { fail e.inside("date", name) }
      statements.push(:dated(VagueDate { event: events.size, span, phrase }))
    }

    events.push(name)
  }

  for names in @order {
    chain = names.map(name => event_named(name, events))
    for at in 1..chain.size {
      statements.push(:ordered(Order { earlier: chain[at - 1], later: chain[at] }))
    }
  }

  for entry in @spells {
    check_kind(entry.kind, census.kinds)
    spell = entry.resolve(events) catch e { fail e.inside("spell of", entry.kind) }
    statements.push(:spell(spell))
  }

  already_asked = events_asked(@already_asked, events)
  History { events, statements, already_asked }
}

fn events_asked(names: [Text], events: [Text]) -> List<Event> {
  // A list is accepted just if it names known events, once each, and then they're all kept.
  claim succeeds == every at, name in names { events.has(name) and not names[..at].has(name) }
  claim if succeeds { result.map(event => events[event]) == names }

  var asked = List<Event>()
  for name in names {
    event = event_named(name, events)
    if asked.has(event) {
      fail InvalidInput { message: "\"{name}\" is in already_asked more than once" }
    }

    asked.push(event)
  }

  asked
}

fn SpellEntry.resolve(self, events: [Text]) -> Spell {
  // An end is open only if that was stated, and no event that was named is dropped.
  claim if succeeds {
    result.kind == @kind
      and @always == (result.start is none)
      and @ongoing == (result.end is none)
      and @from == result.start.map(event => events[event])
      and match result.end {
        none => @through is none and @until is none
        some(end) if end.is_included => @through == events[end.event] and @until is none
        some(end) => @until == events[end.event] and @through is none
      }
  }

  start: Event? = match (@from, @always) {
    (some(name), false) => event_named(name, events)
    (none, true) => none
    else => fail InvalidInput { message: "needs exactly one of from and always" }
  }

  end: End? = match (@through, @until, @ongoing) {
    (some(name), none, false) => End { event: event_named(name, events), is_included: true }
    (none, some(name), false) => End { event: event_named(name, events), is_included: false }
    (none, none, true) => none
    else => fail InvalidInput { message: "needs exactly one of through, until and ongoing" }
  }

  if start is not none and start == end?.event {
    fail InvalidInput { message: "needs different events for its start and its end" }
  }

  Spell { kind: @kind, start, end }
}

fn event_named(name: Str, events: [Text]) -> Event {
  events.find(name) else fail InvalidInput { message: "\"{name}\" isn't listed under dates" }
}
