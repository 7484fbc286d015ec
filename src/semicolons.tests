fn seems_joined(write_in: Str, label: Str) -> Bool {
  SemicolonIndex.new(Map.of_pairs([("id", Choice { labels: [label] })]), true, none)
    .seem_joined_in(write_in)
}

test "a label before a semicolon has to be exact, and may have commas and semicolons" {
  label = each("Café", "Legal, risk", "TL;DR", "A;")
  expect seems_joined("{label};{each("", " mine", ";")}", label)
  expect not seems_joined(each(label, " {label};", "{label} ;", "x;{label};"), label)
  expect not seems_joined("{label.lower_ascii()};", label)
}

test "a write-in of a million semicolons is no trouble" {
  expect not seems_joined(";".repeat(1_000_000), "A")
}
