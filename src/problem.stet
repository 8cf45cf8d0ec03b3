// What a student is stuck on, and whether two students are stuck on the same thing.
import unicode
import ./gist { Gist }
import ./terminal

// `exercise` is in lower case, since students type it.
pub data Problem { exercise: Text, gist: Gist }

pub fn Problem.new(exercise: Str, error_text: Str) -> Problem {
  Problem {
    exercise: unicode.name_key(terminal.without_codes(exercise)),
    gist: gist.of(terminal.without_codes(error_text)),
  }
}

// Problems match if they're in the same exercise, and at least 70% of the words that are in either
// gist are in both. That joins "list index out of range" with "string index out of range", and
// parts "object is not callable" from "object is not iterable".
pub fn Problem.matches(self, other: Problem) -> Bool {
  claim if result { @exercise == other.exercise }

  // Errors that have no word in common never match, even if nothing is left of either.
  claim if result {
    any word in @gist.words { other.gist.words.has(word) }
  }

  // The same mistake always matches.
  claim if identical(self, other) and not @gist.words.is_empty() { result }

  if @exercise != other.exercise { return false }
  in_both = @gist.words.count(word => other.gist.words.has(word))
  in_either = @gist.words.size + other.gist.words.size - in_both
  in_both > 0 and in_both * 100 >= in_either * 70
}
