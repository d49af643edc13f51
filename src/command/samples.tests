// The definitions and people that several subjects' tests share.
import ./harness { Person, Spell, said }

// Someone who has lived here ever since they moved. `moved` is all that was said of when that was.
pub fn newcomer(name: Str, moved: [Str]) -> Person {
  Person {
    name,
    dates: said(moved.map(phrase => ("moved", phrase))),
    spells: [Spell { kind: "home", from: "moved", ongoing: true }],
  }
}
