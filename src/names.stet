// When two names are the same, whether they're of students, assignments, categories or letters.
import unicode

pub type NameKey = List<Text>

// Returns what a name is matched by. Print the name as it was written, and not its key.
pub fn key_of(name: Str) -> NameKey {
  unicode.words(unicode.name_key(name)).map(word => Text(word))
}

pub spec fn is_same_name(one: Str, other: Str) -> Bool { key_of(one) == key_of(other) }

// **Two names are the same just when they have the same words,** apart from case. So the length
// and kind of their spaces make no difference, but where the spaces are does.
pub proof fn only_words_count(one: Str, other: Str) {
  claim is_same_name(one, other)
    == (unicode.words(unicode.name_key(one)) == unicode.words(unicode.name_key(other)))
}

// **No two share a name.**
pub spec fn are_distinct(names: [Text]) -> Bool {
  every i in 0..names.size, j in 0..i { not is_same_name(names[i], names[j]) }
}

pub data RepeatedName { name: Text }

RepeatedName is Shown {
  fn text(self) -> LogLine { "the name {@name} is used twice" }
}

// Returns the names' keys, so that a caller needn't work them out again.
pub fn check_distinct(names: [Text]) -> Set<NameKey> {
  claim succeeds == are_distinct(names)
  claim if succeeds {
    every key: NameKey {
      result.has(key) == any name in names { key_of(name) == key }
    }
  }

  var seen = Set<NameKey>()
  for i, name in names {
    invariant every key: NameKey {
      seen.has(key) == any earlier in names[..i] { key_of(earlier) == key }
    }

    if not seen.add(key_of(name)) { fail RepeatedName { name } }
  }

  seen
}
