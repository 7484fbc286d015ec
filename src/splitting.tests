// Each list here is a choice, whose id is its first label.
fn grouped(
  lists: [List<Text>],
  allows_write_in: Bool = true,
  separator: Separator? = none,
) -> Splitter {
  Splitter.new(Map.of(lists, labels => (labels[0], Choice { labels })), allows_write_in, separator)
}

// Each label here is a choice, and its id too.
fn splitter(
  labels: [Text],
  allows_write_in: Bool = true,
  separator: Separator? = none,
) -> Splitter {
  grouped(labels.map(label => List.filled(1, label)), allows_write_in, separator)
}

fn split(choices: [Text], write_in: Text? = none) -> Split {
  Split { choices: Set.of(choices), write_in }
}

test "a choice keeps its commas" {
  tools = splitter(["Search", "Import, export, and sync"])
  both = split(["Search", "Import, export, and sync"])
  expect tools.splits("Search, Import, export, and sync", 9) == [both]
  expect tools.splits(" Import, export, and sync ,Search", 9) == [both]
}

test "a write-in keeps its commas, spaces and line breaks" {
  typed = each("a, b,c", "  é, 日本 ", "one\r\ntwo\n", ",", "search", "Search", "x, Chat, y")
  expect splitter(["Search", "Chat"]).splits("Search, {typed}", 9) == [split(["Search"], typed)]
}

test "overlapping labels give two splits" {
  expect splitter(["A", "B", "A, B"]).splits("A, B", 9) == [split(["A, B"]), split(["A", "B"])]
}

test "a choice after a write-in may be part of it" {
  expect splitter(["A"]).splits("mine, A", 9) == [split([], "mine, A"), split(["A"], "mine")]
}

test "text that a choice accounts for isn't a write-in" {
  expect splitter(["Yes", "Yes, often"]).splits("Yes, often", 9) == [split(["Yes, often"])]
}

test "no choice is picked twice, and their order makes no second split" {
  overlapping = splitter(["A", "B", "A, B"])
  expect overlapping.splits("A, A, B", 9) == [split(["A", "A, B"])]
  expect overlapping.splits("A, B, A, B", 9) == [split(["A", "B", "A, B"])]
}

test "two labels of one choice are that choice, once" {
  devices = grouped([["Web"], ["iOS", "Android"]], allows_write_in: each(false, true))
  expect devices.splits("Android, iOS", 9) == [split(["iOS"])]
  expect devices.splits("iOS, Web, Android", 9) == [split(["iOS", "Web"])]
  expect devices.may_be_only_choices("iOS, Android")
}

test "a second copy of a label in a list starts a write-in" {
  devices = grouped([["iOS", "Android"]])
  expect devices.splits("Android, Android", 9) == [split(["iOS"], "Android")]
  expect devices.splits("Android, iOS, Android", 9) == [split(["iOS"], "Android")]
}

test "a write-in between two labels of one choice is in doubt" {
  expect grouped([["iOS", "Android"]]).splits("iOS, mine, Android", 9)
    == [split(["iOS"], "mine, Android"), split(["iOS"], "mine")]
}

test "overlapping labels make a second split only if its choices differ" {
  expect grouped([["A", "B", "A, B"]]).splits("A, B", 9) == [split(["A"])]
  expect grouped([["A", "A, B"], ["B"]]).splits("A, B", 9) == [split(["A"]), split(["A", "B"])]
  expect grouped([["A", "A, B"], ["B", "C"]]).splits("A, B, C", 9) == [split(["A", "B"])]
}

test "2^50 ways to read the same choices are one split, and hide no other" {
  lists: List<List<Text>> = List.filled_by(50, n => ["a{n}", "b{n}", "a{n}, b{n}"])
  cell = lists.map(labels => copy labels[2]).join(", ")
  expect grouped(lists).splits(cell, 2) == [split(lists.map(labels => copy labels[0]))]
  expect grouped(lists + [["X"], ["Y"], ["X, Y"]])
      .splits(each("X, Y, {cell}", "{cell}, X, Y"), 3).size
    == 2
}

test "without write-ins, unknown text has no split, but a last comma does no harm" {
  closed = splitter(["A"], allows_write_in: false)
  expect closed.splits("A, B", 9).is_empty()
  expect closed.splits("A, ", 9) == [split(["A"])]
}

test "a last comma doesn't hide a choice that follows a write-in" {
  cell = each("mine, A,", "mine, A, ", "mine, A ,\t")
  expect splitter(["A"]).splits(cell, 9) == [split([], cell), split(["A"], "mine")]
}

test "a last comma may also be the end of a label" {
  expect splitter(["A", "A,"]).splits("A,", 9) == [split(["A"]), split(["A,"])]
}

test "an empty piece isn't a write-in, though it may be the start of one" {
  open = splitter(["A", "D"])
  expect open.splits("A,, D", 9) == [split(["A"], ", D"), split(["A", "D"])]
  expect open.splits("A,  , D", 9) == [split(["A"], " , D"), split(["A", "D"])]
  expect open.splits(", D", 9) == [split([], ", D"), split(["D"])]
  expect open.splits("A,, mine", 9) == [split(["A"], ", mine")]
  expect splitter(["A", "D"], allows_write_in: false).splits("A,, D", 9).is_empty()
}

test "a known separator tells a label's commas from its own" {
  tight = splitter(["A", "B", "A, B"], separator: ",")
  expect tight.splits("A, B", 9) == [split(["A, B"])]
  expect tight.splits("A,B, mine", 9) == [split(["A", "B"], " mine")]
  expect splitter(["1", "000", "1,000"], separator: ", ").splits("1,000", 9) == [split(["1,000"])]
}

test "a separator isn't trimmed as if it were the space after a label" {
  expect splitter(["A", each("Z", "Y Z")], separator: " ").splits("A  mine", 9)
    == [split(["A"], " mine")]
  expect splitter(["A", "A,", "Y, Z"], separator: ", ").splits("A, ", 9) == [split(["A"])]
}

test "whitespace that isn't ASCII is blank, but isn't trimmed from a label" {
  expect splitter(["A"]).splits("A,\u{a0}\u{200b}", 9) == [split(["A"])]
  expect splitter(["A"]).splits("A\u{a0}", 9) == [split([], "A\u{a0}")]
}

test "a whole cell is one choice or one write-in" {
  expect splitter(["A", "B", "A, B"]).whole(" A, B ") == split(["A, B"])
  expect splitter(["A", "B"]).whole(" A, B ") == split([], " A, B ")
  expect splitter(["A"], allows_write_in: false).whole("B") is none
}

test "a cell with 2^50 splits is no trouble" {
  pairs = List.filled_by(50, n => "a{n}, b{n}")
  labels = pairs + List.filled_by(50, n => "a{n}") + List.filled_by(50, n => "b{n}")
  expect splitter(labels).splits(pairs.join(", ") + ", a0, mine", 3).size == 3
}

test "a split with no write-in is found behind 2^50 that have one" {
  pairs = List.filled_by(50, n => "a{n}, b{n}")
  labels = pairs + List.filled_by(50, n => "a{n}") + List.filled_by(50, n => "b{n}")
  cell = ", " + pairs.join(", ")
  expect splitter(labels).splits(cell, 17).all(one => one.write_in is not none)
  expect splitter(labels).may_be_only_choices(cell)
}

test "a write-in of 100,000 pieces is no trouble, even after 500,000 spaces" {
  cell = " ".repeat(500_000) + ",".repeat(100_000)
  expect splitter(["A"]).splits(cell, 9) == [split([], cell)]
}

// The search's time and memory go on its drafts.
fn drafts_kept(tested: Splitter, cell: Str, limit: Limit) -> Int {
  search = tested.search(cell, limit)
  List.filled_by(search.groups.size, end => search.drafts_at(end).size).sum()
}

test "a write-in that repeats the list of choices is no trouble" {
  labels = List.filled_by(40, n => "c{n}")
  cell = "mine" + ", {labels.join(", ")}".repeat(each(2, 10))
  expect splitter(labels).splits(cell, 99).size == 41
  expect drafts_kept(splitter(labels), cell, 17) <= 18 * 41
}

type Many = Int where 1 <= it <= 80

// Shares out some labels among lists, in runs of `run`.
fn shared_out(labels: [Text], lists: Int, run: Int) -> Splitter {
  var by_list = Map<Int, List<Text>>()
  for index, label in labels { by_list.get_or_insert(index / run % lists, []).push(label) }
  grouped(by_list.values())
}

test "however labels are shared out, more of them after a write-in take no more drafts" (
  before: Many?,
  after: Many,
  lists: Many,
  run: Many,
) {
  start = before else 0
  labels = List.filled_by(start + after, n => "c{n}")
  tested = shared_out(labels, lists, run)
  cell = (labels[..start] + ["mine"] + labels[start..]).join(", ")
  limit = each(2, 17)
  expect drafts_kept(tested, cell, limit) <= start + 1 + limit * (limit + 1) / 2

  // The longest write-ins come first.
  expect tested.splits(cell, limit).map(one => "{one.write_in else ""}")
    == List.filled_by(min(limit, after + 1), rest => {
      (["mine"] + labels[start..labels.size - rest]).join(", ")
    })
}

test "120 labels after a write-in take few drafts, even if some overlap or come twice" (
  lists: Many,
  at: Many,
) {
  labels = List.filled_by(120, n => "c{n}")
  tested = shared_out(labels + ["c{at}, c{at + 1}", "c110, c111"], lists, 1)
  expect drafts_kept(tested, "mine, c{at}, {labels.join(", ")}", 17) <= 400
}

test "a split with many labels may be listed early, if a label can be read in two places" {
  tested = grouped([["a", "d, c"], ["a, c, d", "c, b, b", "c, c"], ["b"], ["c", "d, c, b"], ["d"]])
  found = tested.splits("a, c, d, mine, d, c, d, c, b, b, c, c, b, a, d, c", 6)
  expect found.find_where(one => one.write_in == "mine, d") == 4
}

test "the shortcut isn't taken where it would change the fifth split" {
  tested = grouped([["A", "B", "C"], ["D", "A, B"], ["B, B"]])
  expect tested.splits("A, B, mine, B, B, B, D, A, C", 5)[4] == split(["A", "D", "B, B"], "mine")
}

// Some of a cell's text, and the byte at which it starts.
data Run { start: Int, text: Text }

// Returns every way to cut a cell at some of its separators.
fn model_cuts(cell: Str, separator: Separator?) -> List<List<Run>> {
  mark = separator else ","
  var ways: List<List<Run>> = [[Run { start: 0, text: cell }]], at = 0
  while cell.bytes[at..].find_bytes(mark) is some(distance) {
    cut = at + distance
    at = cut + if separator is none and cell[cut..].starts_with(", ") { 2 } else { mark.size }
    for way in copy ways {
      start = way[way.size - 1].start
      halves = [Run { start, text: cell[start..cut] }, Run { start: at, text: cell[at..] }]
      ways.push(way[..way.size - 1] + halves)
    }
  }

  ways
}

fn model_label(run: Str, labels: [Text], separator: Separator?) -> Text? {
  mark = separator else ","
  labels.first_where(label => {
    run.trim() == label
      and (separator is none or run.starts_with(label))
      and run.count(mark) == label.count(mark)
  })
}

// The model tries every way to cut the cell into runs, with each run in turn as the write-in, and
// with none. It keeps the splits whose write-in starts latest.
fn model_splits(
  labels: [Text],
  cell: Str,
  allows_write_in: Bool,
  separator: Separator?,
) -> List<Split> {
  var best = List<Split>(), latest = 0
  for runs in model_cuts(cell, separator) {
    for typed in 0..=runs.size {
      if typed < runs.size and not allows_write_in { continue }
      var others = copy runs
      if typed < runs.size { _ = others.remove(typed) }

      last = runs.size - 1
      if runs[last].text.is_blank() and typed != last and typed != last - 1 { _ = others.pop() }
      picked = others.filter_map(run => model_label(run.text, labels, separator))
      if Set.of(picked).size < others.size { continue }

      write_in = runs.get(typed) else Run { start: cell.size + 1, text: "" }
      if write_in.start > latest { best.clear() }
      latest = max(latest, write_in.start)
      if write_in.start < latest { continue }
      best.push_unique(split(picked, if write_in.text.is_blank() { none } else { write_in.text }))
    }
  }

  best
}

type Word = a | b | c
type Phrase = List<Word> where 1 <= it.size <= 3
type Cell = List<Word> where 1 <= it.size <= 8

fn expect_model(labels: [Text], cell: Str, allows_write_in: Bool, separator: Separator? = none) {
  expected = model_splits(labels, cell, allows_write_in, separator)
  expect_splits(splitter(labels, allows_write_in, separator), cell, expected)
}

fn expect_splits(tested: Splitter, cell: Str, expected: [Split]) {
  expect tested.may_be_only_choices(cell)
    == expected.any(one => one.choices.size > 0 and one.write_in is none)
  for limit in [2, 1000] {
    found = tested.splits(cell, limit)
    expect found.size == min(expected.size, limit)
    expect found.all(one => expected.has(one) and found.count(other => other == one) == 1)
  }
}

test "the splits are the model's" (labels: List<Phrase>, cell: Cell, allows_write_in: Bool) {
  texts = labels.map(label => label.map(word => word.name).join(", "))
  expect_model(texts, cell.map(word => word.name).join(", "), allows_write_in)
}

test "if no labels overlap, a longer cell takes no more drafts" (pieces: List<Word?>) {
  labels: List<Text> = ["a", "b", "c, d"]
  texts = pieces.map(piece => if piece is some(word) { labels[Int(word)] } else { "mine" })
  if not texts.is_empty() {
    limit = each(2, 17)
    expect drafts_kept(splitter(labels), texts.join(", "), limit) <= (limit + 1) * (labels.size + 1)
  }
}

test "every short cell has the model's splits, where labels overlap heavily" {
  labels: List<Text> = ["a", "b", "a, a", "a, b", "b, a", "a, b, a"]
  for size in 1..=6 {
    for bits in 0..2.pow(size) {
      words = List.filled_by(size, at => "{Word.all[bits / 2.pow(at) % 2].name}")
      for allows_write_in in [false, true] {
        expect_model(labels, words.join(", "), allows_write_in)
      }
    }
  }
}

const separators: List<Separator?> = [none, ",", ", ", " ", ",,", " , ", "é"]

test "every short text has the model's splits, with any separator" {
  labels: List<Text> = ["a", "é", "a, é", "a,a", "é a", "é,", ",a"]
  letters = ["a", "é", ",", " "]
  separator = each(separators)
  size = each(1..=6)
  for number in 0..4.pow(size) {
    cell = List.filled_by(size, at => letters[number / 4.pow(at) % 4]).join("")
    if cell.is_blank() { continue }
    for allows_write_in in [false, true] { expect_model(labels, cell, allows_write_in, separator) }
  }
}

// What comes after a word.
table Joint  | text: Str {
  usual      | ", "
  tight      | ","
  wide       | ",  "
  early      | " , "
  doubled    | ",, "
  space      | " "
  line_break | ",\r\n"
  no_break   | ",\u{a0}"
  nothing    | ""
}

type UntidyLabel = List<(Word, Joint)> where 1 <= it.size <= 2
type UntidyCell = List<(Word, Joint)> where 1 <= it.size <= 5

fn spell(words: [(Word, Joint)]) -> Text {
  words.map(((word, joint)) => "{word.name}{joint.text}").join("")
}

test "an untidy cell has the model's splits" (
  more_labels: List<UntidyLabel>,
  opening: Joint?,
  words: UntidyCell,
  allows_write_in: Bool,
) {
  var labels: List<Text> = ["a", "b"]
  for label in more_labels { labels.push(spell(label).trim()) }
  cell = "{opening?.text else ""}{spell(words)}"
  for separator in separators { expect_model(labels, cell, allows_write_in, separator) }
}

// The model splits a cell as if each label were a choice, and only then looks at whose they are.
fn expect_grouped_model(
  owners: Map<Text, Word>,
  cell: Str,
  allows_write_in: Bool,
  separator: Separator? = none,
) {
  var expected = List<Split>()
  for one in model_splits(owners.keys(), cell, allows_write_in, separator) {
    ids = owners.filter((label, _) => one.choices.has(label)).map((_, owner) => "{owner.name}")
    expected.push_unique(split(ids, one.write_in))
  }

  var choice_by_id = Map<Text, Choice>()
  for label, owner in owners {
    choice_by_id.get_or_insert(owner.name, Choice { labels: [] }).labels.push(label)
  }

  expect_splits(Splitter.new(choice_by_id, allows_write_in, separator), cell, expected)
}

test "every short cell has the model's splits, however overlapping labels are shared out" {
  labels: List<Text> = ["a", "b", "a, a", "a, b", "b, a"]
  sharing = each(0..3.pow(labels.size - 1))
  owners =
    Map.of_pairs(List.filled_by(labels.size, at => (labels[at], Word.all[sharing / 3.pow(at) % 3])))
  for size in 1..=5 {
    for bits in 0..2.pow(size) {
      words = List.filled_by(size, at => "{Word.all[bits / 2.pow(at) % 2].name}")
      for allows_write_in in [false, true] {
        expect_grouped_model(owners, words.join(", "), allows_write_in)
      }
    }
  }
}

test "with lists of labels, an untidy cell has the model's splits" (
  second_owner: Word,
  more_labels: List<(UntidyLabel, Word)>,
  words: UntidyCell,
  allows_write_in: Bool,
) {
  var owners: Map<Text, Word> = Map.of_pairs([("a", Word.a), ("b", second_owner)])
  for (label, owner) in more_labels { owners[spell(label).trim()] = owner }
  for separator in separators {
    expect_grouped_model(owners, spell(words), allows_write_in, separator)
  }
}
