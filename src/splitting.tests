// In these tests, a choice's id is its label.
fn splitter(
  labels: [Text],
  allows_write_in: Bool = true,
  separator: Separator? = none,
) -> Splitter {
  Splitter.new(Map.of(labels, label => (label, label)), allows_write_in, separator)
}

fn split(choices: [Text], write_in: Text? = none) -> Split {
  Split { choices: Set.of(choices), write_in }
}

test "a choice keeps its commas" {
  tools = splitter(["Search", "Import, export, and sync"])
  both = split(["Search", "Import, export, and sync"])
  expect tools.splits("Search, Import, export, and sync", 9) == [both]
  expect tools.splits(" Import, export, and sync ,Search", 9) == [both]
}

test "a write-in keeps its commas, spaces and line breaks" {
  typed = each("a, b,c", "  é, 日本 ", "one\r\ntwo\n", ",", "search", "Search", "x, Chat, y")
  expect splitter(["Search", "Chat"]).splits("Search, {typed}", 9) == [split(["Search"], typed)]
}

test "overlapping labels give two splits" {
  expect splitter(["A", "B", "A, B"]).splits("A, B", 9) == [split(["A, B"]), split(["A", "B"])]
}

test "a choice after a write-in may be part of it" {
  expect splitter(["A"]).splits("mine, A", 9) == [split([], "mine, A"), split(["A"], "mine")]
}

test "text that a choice accounts for isn't a write-in" {
  expect splitter(["Yes", "Yes, often"]).splits("Yes, often", 9) == [split(["Yes, often"])]
}

test "no choice is picked twice, and their order makes no second split" {
  overlapping = splitter(["A", "B", "A, B"])
  expect overlapping.splits("A, A, B", 9) == [split(["A", "A, B"])]
  expect overlapping.splits("A, B, A, B", 9) == [split(["A", "B", "A, B"])]
}

test "without write-ins, unknown text has no split, but a last comma does no harm" {
  closed = splitter(["A"], allows_write_in: false)
  expect closed.splits("A, B", 9).is_empty()
  expect closed.splits("A, ", 9) == [split(["A"])]
}

test "a last comma doesn't hide a choice that follows a write-in" {
  cell = each("mine, A,", "mine, A, ", "mine, A ,\t")
  expect splitter(["A"]).splits(cell, 9) == [split([], cell), split(["A"], "mine")]
}

test "a last comma may also be the end of a label" {
  expect splitter(["A", "A,"]).splits("A,", 9) == [split(["A"]), split(["A,"])]
}

test "an empty piece isn't a write-in, though it may be the start of one" {
  open = splitter(["A", "D"])
  expect open.splits("A,, D", 9) == [split(["A"], ", D"), split(["A", "D"])]
  expect open.splits("A,  , D", 9) == [split(["A"], " , D"), split(["A", "D"])]
  expect open.splits(", D", 9) == [split([], ", D"), split(["D"])]
  expect open.splits("A,, mine", 9) == [split(["A"], ", mine")]
  expect splitter(["A", "D"], allows_write_in: false).splits("A,, D", 9).is_empty()
}

test "a known separator tells a label's commas from its own" {
  tight = splitter(["A", "B", "A, B"], separator: ",")
  expect tight.splits("A, B", 9) == [split(["A, B"])]
  expect tight.splits("A,B, mine", 9) == [split(["A", "B"], " mine")]
  expect splitter(["1", "000", "1,000"], separator: ", ").splits("1,000", 9) == [split(["1,000"])]
}

test "a whole cell is one choice or one write-in" {
  expect splitter(["A", "B", "A, B"]).whole(" A, B ") == split(["A, B"])
  expect splitter(["A", "B"]).whole(" A, B ") == split([], " A, B ")
  expect splitter(["A"], allows_write_in: false).whole("B") is none
}

test "a cell with 2^50 splits is no trouble" {
  pairs = List.filled_by(50, n => "a{n}, b{n}")
  labels = pairs + List.filled_by(50, n => "a{n}") + List.filled_by(50, n => "b{n}")
  expect splitter(labels).splits(pairs.join(", ") + ", a0, mine", 3).size == 3
}

// The model tries every way to cut the words into runs, with each run in turn as the write-in, and
// with none. It keeps the splits whose write-in starts latest.
fn model_splits(labels: [Text], words: [Text], allows_write_in: Bool) -> List<Split> {
  var best = List<Split>(), latest = 0
  for cuts in 0..2.pow(words.size - 1) {
    var runs: List<Text> = [words[0]], starts: List<Int> = [0]
    for at in 1..words.size {
      if cuts / 2.pow(at - 1) % 2 == 1 {
        runs.push(words[at])
        starts.push(at)
      } else {
        runs[runs.size - 1] += ", {words[at]}"
      }
    }

    starts.push(words.size)
    for typed, start in starts {
      if typed < runs.size and not allows_write_in { continue }
      var picked = copy runs
      if typed < runs.size { _ = picked.remove(typed) }
      if not picked.all(run => labels.has(run)) or Set.of(picked).size < picked.size { continue }
      if start > latest { best.clear() }
      latest = max(latest, start)
      if start == latest { best.push_unique(split(picked, runs.get(typed))) }
    }
  }

  best
}

type Word = a | b | c
type Label = List<Word> where 1 <= it.size <= 3
type Cell = List<Word> where 1 <= it.size <= 8

fn expect_model(labels: [Text], words: [Text], allows_write_in: Bool) {
  expected = model_splits(labels, words, allows_write_in)
  for limit in [2, 1000] {
    found = splitter(labels, allows_write_in).splits(words.join(", "), limit)
    expect found.size == min(expected.size, limit)
    expect found.all(one => expected.has(one) and found.count(other => other == one) == 1)
  }
}

test "the splits are the model's" (labels: List<Label>, cell: Cell, allows_write_in: Bool) {
  texts = labels.map(label => label.map(word => word.name).join(", "))
  expect_model(texts, cell.map(word => "{word.name}"), allows_write_in)
}

test "every short cell has the model's splits, where labels overlap heavily" {
  labels: List<Text> = ["a", "b", "a, a", "a, b", "b, a", "a, b, a"]
  for size in 1..=6 {
    for bits in 0..2.pow(size) {
      words = List.filled_by(size, at => "{Word.all[bits / 2.pow(at) % 2].name}")
      for allows_write_in in [false, true] { expect_model(labels, words, allows_write_in) }
    }
  }
}
