// Finds the write-ins that look like several choices joined by ";".
import ./choices { Choice }
import ./splitting { Separator }

// One question's labels, exactly as they're written.
pub type SemicolonIndex {
  labels: Set<Text>,
  most_bytes: Int,      // No label is longer than this.
  may_be_joined: Bool,  // whether the question takes several choices, and no separator is given
}
  claim every label in @labels { label.size <= @most_bytes }

pub spec fn SemicolonIndex.is_for(
  self,
  choice_by_id: Map<Text, Choice>,
  is_multiple: Bool,
  separator: Separator?,
) -> Bool {
  @may_be_joined == (is_multiple and separator is none) and every label: Text {
    @labels.has(label) == any _, choice in choice_by_id { choice.labels.has(label) }
  }
}

pub spec fn SemicolonIndex.are_joined_in(self, write_in: Str) -> Bool {
  @may_be_joined and any label in @labels {
    write_in.starts_with(label) and write_in.get(label.size) == ';'
  }
}

pub fn SemicolonIndex.new(
  choice_by_id: Map<Text, Choice>,
  is_multiple: Bool,
  separator: Separator?,
) -> SemicolonIndex {
  claim result.is_for(choice_by_id, is_multiple, separator)

  var labels = Set<Text>()
  for _, choice in choice_by_id { labels.extend(choice.labels) }

  most_bytes = labels.map(label => label.size).max() else 0
  SemicolonIndex { labels, most_bytes, may_be_joined: is_multiple and separator is none }
}

// Whether the write-in starts with a label and a semicolon, where that may be the real separator.
pub fn SemicolonIndex.seem_joined_in(self, write_in: Str) -> Bool {
  claim result == @are_joined_in(write_in)

  if not @may_be_joined { return false }
  for end in 0..min(write_in.size, @most_bytes + 1) {
    if write_in[end] == ';' and @labels.has(write_in[..end]) { return true }
  }

  false
}
