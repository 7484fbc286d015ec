fn looks_like(write_in: Str, label: Str, separator: Separator? = none) -> Bool {
  LikenessIndex.new(Map.of_pairs([("id", Choice { labels: [label] })]), true, separator)
    .resembled_by(write_in)
    .has("id")
}

test "case, accents and quotes are compared in any language" {
  expect looks_like("STRASSE", "Straße")
  expect looks_like("ΟΔΟΣ", "οδος")
  expect looks_like("Vie\u{302}\u{323}t", "Việt")
  expect looks_like("\u{1112}\u{1161}\u{11ab}", "한")
  expect looks_like(`"gut" 'so'`, "„gut“ ‚so‘")
  expect not looks_like("‘gut’", `"gut"`)
  expect not looks_like("x2", "x²")
}

test "a write-in of 100,000 pieces is no trouble, even if they're blank" {
  expect looks_like("a" + ", b".repeat(100_000), "A")
  expect looks_like("a" + " ".repeat(100_000) + "b c", "AB", " ")
}
