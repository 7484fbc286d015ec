// Finds the choices that a write-in looks like.
import unicode
import ./choices { Choice }
import ./splitting { Separator }

// One question's labels, ready to be compared with its write-ins.
pub type LikenessIndex {
  ids_by_key: Map<Text, List<Text>>,  // Several labels may look alike, such as "US" and "us".
  most_chars: Int,                    // No key has more characters than this.
  is_multiple: Bool,
  separator: Separator?,
}

pub spec fn LikenessIndex.is_for(self, is_multiple: Bool, separator: Separator?) -> Bool {
  @is_multiple == is_multiple and @separator == separator
}

pub fn LikenessIndex.new(
  choice_by_id: Map<Text, Choice>,
  is_multiple: Bool,
  separator: Separator?,
) -> LikenessIndex {
  claim result.is_for(is_multiple, separator)

  var ids_by_key = Map<Text, List<Text>>()
  for id, choice in choice_by_id {
    for label in choice.labels {
      var simplified = ""
      for char in label.chars { simplified.push_char(simplify(char) else continue) }
      ids_by_key.get_or_insert(key_of(simplified), []).push(id)
    }
  }

  most_chars = ids_by_key.map((key, _) => key.char_count()).max() else 0
  LikenessIndex { ids_by_key, most_chars, is_multiple, separator }
}

// Returns the ids of the choices that the write-in looks like. In a multiple-choice question, it's
// enough that its start does, up to any separator.
pub fn LikenessIndex.resembled_by(self, write_in: Str) -> Set<Text> {
  ends = if @is_multiple { splitting.piece_ends(write_in, @separator) } else { [write_in.size] }
  var found = Set<Text>(), simplified = "", chars = 0, done = 0
  for end in ends {
    for char in write_in[done..end].chars {
      simplified.push_char(simplify(char) else continue)
      chars += 1

      // Stopping here keeps a write-in of many pieces from taking quadratic time.
      if chars > @most_chars { return found }
    }

    done = end
    if @ids_by_key.get(key_of(simplified)) is some(ids) { found.extend(ids) }
  }

  found
}

// Straightens quotes and apostrophes, and drops whitespace, including the zero-width kinds.
fn simplify(char: Char) -> Char? {
  match char {
    '\u{2018}'..='\u{201b}' => '\''
    '\u{201c}'..='\u{201f}' => '"'
    else => if "{char}".is_blank() { none } else { char }
  }
}

// Ignores case, and how accents are encoded. Unlike `unicode.name_key`, it leaves them decomposed,
// so that a key never has fewer characters than its text.
fn key_of(simplified: Str) -> Text { unicode.nfd(unicode.fold_full(unicode.nfd(simplified))) }
