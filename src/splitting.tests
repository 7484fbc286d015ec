// In these tests, a choice's id is its label.
fn splitter(
  labels: [Text],
  allows_write_in: Bool = true,
  separator: Separator? = none,
) -> Splitter {
  Splitter.new(Map.of(labels, label => (label, label)), allows_write_in, separator)
}

fn split(choices: [Text], write_in: Text? = none) -> Split {
  Split { choices: Set.of(choices), write_in }
}

test "a choice keeps its commas" {
  tools = splitter(["Search", "Import, export, and sync"])
  both = split(["Search", "Import, export, and sync"])
  expect tools.splits("Search, Import, export, and sync", 9) == [both]
  expect tools.splits(" Import, export, and sync ,Search", 9) == [both]
}

test "a write-in keeps its commas, spaces and line breaks" {
  typed = each("a, b,c", "  é, 日本 ", "one\r\ntwo\n", ",", "search", "Search", "x, Chat, y")
  expect splitter(["Search", "Chat"]).splits("Search, {typed}", 9) == [split(["Search"], typed)]
}

test "overlapping labels give two splits" {
  expect splitter(["A", "B", "A, B"]).splits("A, B", 9) == [split(["A, B"]), split(["A", "B"])]
}

test "a choice after a write-in may be part of it" {
  expect splitter(["A"]).splits("mine, A", 9) == [split([], "mine, A"), split(["A"], "mine")]
}

test "text that a choice accounts for isn't a write-in" {
  expect splitter(["Yes", "Yes, often"]).splits("Yes, often", 9) == [split(["Yes, often"])]
}

test "no choice is picked twice, and their order makes no second split" {
  overlapping = splitter(["A", "B", "A, B"])
  expect overlapping.splits("A, A, B", 9) == [split(["A", "A, B"])]
  expect overlapping.splits("A, B, A, B", 9) == [split(["A", "B", "A, B"])]
}

test "without write-ins, unknown text has no split, but a last comma does no harm" {
  closed = splitter(["A"], allows_write_in: false)
  expect closed.splits("A, B", 9).is_empty()
  expect closed.splits("A, ", 9) == [split(["A"])]
}

test "a known separator tells a label's commas from its own" {
  tight = splitter(["A", "B", "A, B"], separator: ",")
  expect tight.splits("A, B", 9) == [split(["A, B"])]
  expect tight.splits("A,B, mine", 9) == [split(["A", "B"], " mine")]
  expect splitter(["1", "000", "1,000"], separator: ", ").splits("1,000", 9) == [split(["1,000"])]
}

test "a whole cell is one choice or one write-in" {
  expect splitter(["A", "B", "A, B"]).whole(" A, B ") == split(["A, B"])
  expect splitter(["A", "B"]).whole(" A, B ") == split([], " A, B ")
  expect splitter(["A"], allows_write_in: false).whole("B") is none
}

test "a cell with 2^50 splits is no trouble" {
  pairs = List.filled_by(50, n => "a{n}, b{n}")
  labels = pairs + List.filled_by(50, n => "a{n}") + List.filled_by(50, n => "b{n}")
  expect splitter(labels).splits(pairs.join(", ") + ", a0, mine", 3).size == 3
}
