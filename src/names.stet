// Turns a planner's labels, such as `ship("New York", 3)`, into names that solvers accept, such as
// `ship(New_York,3)`.

// Returns a name for each label. If a name is taken, the later label gets a suffix such as ".2".
internal fn unique_names(labels: [Text]) -> List<Text> {
  claim result.size == labels.size
  claim are_distinct(result)
  claim every name in result { is_legal(name) }

  var names = List<Text>(), taken = Set<Text>(), last_suffixes = Map<Text, Int>()
  for label in labels {
    invariant every _, last in last_suffixes { last >= 1 }

    stem = safe_name(label)
    var name = stem
    while taken.has(name) {
      edit suffix = last_suffixes.get_or_insert(stem, 1)
      suffix += 1
      name = "{stem}.{suffix}"
    }

    taken.add(name)
    names.push(name)
  }

  names
}

internal spec fn are_distinct(names: [Text]) -> Bool {
  every later in 0..names.size {
    every earlier in 0..later { names[earlier] != names[later] }
  }
}

internal spec fn are_legal(list: [Text]) -> Bool {
  every name in list { is_legal(name) }
}

// Says that a name has only the format's characters, and can't be taken for a sign or digits.
internal spec fn is_legal(name: [u8]) -> Bool {
  starts_like_a_name(name) and every byte in name { is_name_byte(byte) }
}

internal spec fn starts_like_a_name(word: [u8]) -> Bool {
  word.size > 0 and word[0] is 'a'..='z' | 'A'..='Z' | '_'
}

internal spec fn is_name_byte(byte: u8) -> Bool {
  byte is 'a'..='z' | 'A'..='Z' | '0'..='9' | '_' | '(' | ')' | ',' | '.'
}

// CBC allows 100 characters in a name. This leaves room for any suffix.
const longest_stem = 80

// The format's own words, apart from those that `risky_starts` covers.
const keywords: List<Text> = [
  "bin", "binaries", "binary", "bound", "bounds", "free", "gen", "general", "generals", "int",
  "integer", "integers", "lazy", "max", "maximise", "maximize", "maximum", "min", "minimise",
  "minimize", "minimum", "s.t.", "semi", "semis", "sos", "st", "st.", "subject", "such", "user",
]

// A reader may take these for part of a number: an exponent, infinity or NaN.
const risky_starts: List<Text> = ["e", "inf", "nan"]

fn safe_name(label: Str) -> Text {
  claim is_legal(result), result.size <= 80

  var name = ""
  for character in label.replace(", ", ",").chars {
    invariant every byte in name.bytes { is_name_byte(byte) }

    match character {
      'a'..='z' | 'A'..='Z' | '0'..='9' | '(' | ')' | ',' | '.' => name.push_char(character)
      '"' => {}
      else => name.push('_')
    }
  }

  if could_be_misread(name.lower_ascii()) { name.insert(0, "_") }
  name.first_bytes(longest_stem)
}

fn could_be_misread(name: Str) -> Bool {
  first = name.get(0) else return true
  not (first.is_letter() or first == '_')
    or keywords.any(word => word == name)
    or risky_starts.any(start => name.starts_with(start))
}
