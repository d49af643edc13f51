// The checks that questionnaires and histories share as they're read.
import ./calendar { Span }
import ./phrases { Vocabulary }

pub data InvalidInput { message: Text }

// Adds where the mistake is, such as in the history "Ana".
pub fn InvalidInput.inside(self, noun: Str, name: Str) -> InvalidInput {
  InvalidInput { message: "{noun} \"{name}\": {@message}" }
}

pub fn read_phrase(vocabulary: Vocabulary, phrase: Str) -> Span {
  vocabulary.span_of(phrase) catch e { fail InvalidInput { message: "\"{phrase}\" {e.message}" } }
}

pub fn check_kind(kind: Str, kinds: [Text]) {
  if not kinds.has(kind) {
    fail InvalidInput { message: "\"{kind}\" isn't one of the questionnaire's kinds" }
  }
}

pub fn refuse_repeats(noun: Str, names: [Text]) {
  var seen = Set<Text>()
  for name in names {
    if seen.has(name) {
      fail InvalidInput { message: "more than one {noun} is named \"{name}\"" }
    }

    seen.add(name)
  }
}
