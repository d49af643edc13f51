// The setup that the unit tests share. Unlike the model, it calls the program's own code.
import ./calendar { Span }
import ./definition { Definition }
import ./history { History, Statement }
import ./model { history_of }
import ./spells { Spell }
import ./timeline { Timeline, narrow }

pub const hundred_days = Span { first: 1, last: 100 }

// These are the kinds of the model's `job` and `stay`.
pub const both_kinds: List<Text> = ["work", "home"]

// Returns a definition with neither setting.
pub fn plain(kinds: [Text], period: Span = hundred_days, days_needed: Int = 1) -> Definition {
  Definition { name: "", kinds: copy kinds, period, days_needed }
}

// Returns the timeline and the counted spells, or none if the history contradicts itself.
pub fn narrowed(history: History, kinds: [Text]) -> (Timeline, List<Spell>)? {
  (try narrow(history), history.spells_of(kinds))
}

// The same, for statements that are known to agree, with both kinds counted.
pub fn consistent(event_count: Int, statements: [Statement]) -> (Timeline, List<Spell>) {
  narrowed(history_of(event_count, statements), both_kinds) else panic("it's consistent")
}

// Counts both kinds over the hundred days twice: in all, and then in a row.
pub fn in_all_and_in_a_row(gaps_up_to: Size, count: fn(Definition) -> Int) -> (Int, Int) {
  in_all = Definition { ..plain(both_kinds), gaps_up_to }
  (count(in_all), count(Definition { ..in_all, in_a_row: true }))
}
