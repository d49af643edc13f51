import ./calendar { Span }
import ./model { before, job, stay }

// Reads a history named Ana that has these other fields.
fn history_with(fields: Str) -> History {
  census = questionnaire.parse(
    `{"census_date": "1970-02-10", "kinds": ["work", "home"], "definitions": []}`
  )
  parse(`[{"name": "Ana", ` + fields + "}]", census)[0].history
}

fn refusal(fields: Str) -> Text {
  _ = history_with(fields) catch e { return e.message }
  "accepted"
}

fn with_spell(fields: Str) -> Text { `"dates": {"a": [], "b": []}, "spells": [{` + fields + "}]" }

test "each phrase, and each link of an order, is a statement" {
  history = history_with(
    `"dates": {"z": [], "a": ["last month", "1970"], "m": []},`
      + `"order": [["m", "z", "a"]], "spells": []`
  )
  expect history.events == ["z", "a", "m"]
  expect history.statements == [
    :dated(VagueDate { event: 1, span: Span { first: 0, last: 30 }, phrase: "last month" }),
    :dated(VagueDate { event: 1, span: Span { first: 0, last: 364 }, phrase: "1970" }),
    before(2, 0),
    before(0, 1),
  ]
}

test "each way for a spell to start and end" {
  (fields, expected) = each(
    (`"kind": "work", "from": "a", "through": "b"`, job(0, 1)),
    (`"kind": "home", "from": "b", "until": "a"`, stay(1, 0)),
    (`"kind": "home", "always": true, "ongoing": true`, stay(none, none)),
  )
  expect history_with(with_spell(fields)).statements == [expected]
}

test "a spell has to say how it starts and ends" {
  (fields, message) = each(
    (`"until": "b"`, "needs exactly one of from and always"),
    (`"from": "a", "always": true, "until": "b"`, "needs exactly one of from and always"),
    (`"from": "a"`, "needs exactly one of through, until and ongoing"),
    (
      `"from": "a", "until": "b", "ongoing": true`,
      "needs exactly one of through, until and ongoing",
    ),
    (`"from": "a", "through": "a"`, "needs different events for its start and its end"),
    (`"from": "a", "through": "c"`, `"c" isn't listed under dates`),
  )
  expect refusal(with_spell(`"kind": "work", ` + fields))
    == `history "Ana": spell of "work": ` + message
}

test "of all the ways to give ends, just those with one start and one end are accepted" {
  starts = [each("", `, "from": "a"`), each("", `, "always": true`)]
  ends = [each("", `, "through": "b"`), each("", `, "until": "b"`), each("", `, "ongoing": true`)]
  expected = if starts.count(field => field != "") != 1 {
    `history "Ana": spell of "work": needs exactly one of from and always`
  } else if ends.count(field => field != "") != 1 {
    `history "Ana": spell of "work": needs exactly one of through, until and ongoing`
  } else {
    "accepted"
  }

  expect refusal(with_spell(`"kind": "work"` + starts.join("") + ends.join(""))) == expected
}

test "nothing that was said is dropped in silence" {
  expect refusal(with_spell(`"kind": "wrok", "from": "a", "until": "b"`))
    == `history "Ana": "wrok" isn't one of the questionnaire's kinds`
  expect refusal(`"dates": {"a": ["ages ago"]}, "spells": []`)
    == `history "Ana": date "a": "ages ago" isn't a known date or period`
  expect refusal(`"dates": {"a": []}, "order": [["a", "b"]], "spells": []`)
    == `history "Ana": "b" isn't listed under dates`
  expect refusal(`"dates": {"a": []}, "order": [["a"]], "spells": []`).contains("two events")
  expect refusal(`"dates": {"a": ["1960"], "a": ["1961"]}, "spells": []`) != "accepted"
  expect refusal(`"orders": [], "spells": []`).contains("orders")
}

test "a history has to list its spells, and have a name of its own" {
  expect refusal(`"dates": {}`).contains("spells")
  expect refusal(`"spells": []}, {"name": "Ana", "spells": []`)
    == `more than one history is named "Ana"`
}

fn with_asked(names: Str) -> Text {
  `"dates": {"left": ["1970-01-05"], "back": []}, "spells": [], "already_asked": [` + names + "]"
}

test "any event may have been asked about, and that states nothing" {
  history = history_with(with_asked(`"back", "left"`))
  unasked = history_with(`"dates": {"left": ["1970-01-05"], "back": []}, "spells": []`)
  expect history == History { ..unasked, already_asked: [1, 0] }
  expect history_with(with_asked("")) == unasked
}

test "already_asked names the history's own events, once each" {
  expect refusal(with_asked(`"left", "bak"`)) == `history "Ana": "bak" isn't listed under dates`
  expect refusal(with_asked(`"back", "left", "back"`))
    == `history "Ana": "back" is in already_asked more than once`
}
