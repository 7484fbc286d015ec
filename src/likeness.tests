fn looks_like(write_in: Str, label: Str, separator: Separator? = none) -> Bool {
  Labels.new(Map.of_pairs([("id", Choice { labels: [label] })]), true, separator)
    .resembled_by(write_in)
    .has("id")
}

test "case, accents and quotes are compared in any language" {
  expect looks_like("STRASSE", "Straße")
  expect looks_like("ΟΔΟΣ", "οδος")
  expect looks_like("Vie\u{302}\u{323}t", "Việt")
  expect looks_like("\u{1112}\u{1161}\u{11ab}", "한")
  expect looks_like(`"gut" 'so'`, "„gut“ ‚so‘")
  expect not looks_like("‘gut’", `"gut"`)
  expect not looks_like("x2", "x²")
}

test "a write-in of 100,000 pieces is no trouble, even if they're blank" {
  expect looks_like("a" + ", b".repeat(100_000), "A")
  expect looks_like("a" + " ".repeat(100_000) + "b c", "AB", " ")
}

fn seems_joined(write_in: Str, label: Str) -> Bool {
  Labels.new(Map.of_pairs([("id", Choice { labels: [label] })]), true, none)
    .seem_joined_in(write_in)
}

test "a label before a semicolon has to be exact, and may have commas and semicolons" {
  label = each("Café", "Legal, risk", "TL;DR", "A;")
  expect seems_joined("{label};{each("", " mine", ";")}", label)
  expect not seems_joined(each(label, " {label};", "{label} ;", "x;{label};"), label)
  expect not seems_joined("{label.lower_ascii()};", label)
}

test "a write-in of a million semicolons is no trouble" {
  expect not seems_joined(";".repeat(1_000_000), "A")
}
