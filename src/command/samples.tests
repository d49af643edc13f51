// The definitions and people that several subjects' tests share.
import ./harness { Definition, Person, Spell, definition, said }

// These are the demo's two questions.
pub const work_and_home: List<Definition> = [
  definition("worked last week", "work", "last week", "any"),
  definition("here most of last year", "home", "last year", "most"),
]

pub const resident = Definition {
  name: "resident",
  counts: ["home"],
  period: "past 12 months",
  threshold: "all",
  in_a_row: true,
  gaps_up_to: "30 days",
}

// Someone who has lived here ever since they moved. `moved` is all that was said of when that was.
pub fn newcomer(name: Str, moved: [Str]) -> Person {
  Person {
    name,
    dates: said(moved.map(phrase => ("moved", phrase))),
    spells: [Spell { kind: "home", from: "moved", ongoing: true }],
  }
}

// Someone who has always lived here, apart from one absence.
pub fn absent(name: Str, left: Str, back: Str) -> Person {
  Person {
    name,
    dates: said([("left", left), ("back", back)]),
    order: [["left", "back"]],
    spells: [
      Spell { kind: "home", always: true, until: "left" },
      Spell { kind: "home", from: "back", ongoing: true },
    ],
  }
}

// Someone who has had one job.
pub fn worker(name: Str, hired: Str, quit: Str) -> Person {
  Person {
    name,
    dates: said([("hired", hired), ("quit", quit)]),
    spells: [Spell { kind: "work", from: "hired", through: "quit" }],
  }
}
