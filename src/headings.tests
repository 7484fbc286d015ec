fn stacked(lines: [Str]) -> List<Heading> {
  unstack(lines.map(line => line.split('|').map(cell => "{cell}")))
}

fn shown(lines: [Str]) -> Text {
  stacked(lines).map(heading => heading.parts.join("/")).join("|")
}

test "a merged cell covers the columns under it, at every level" {
  expect shown(["ID|Use||", "|Rate||Why", "|Speed|Price|"])
    == "ID|Use/Rate/Speed|Use/Rate/Price|Use/Why"
  expect shown(["Use|Use", "Rate", "Speed|Price"]) == "Use/Rate/Speed|Use/Rate/Price"
}

test "a merged cell stops at the next section, and at an empty column" {
  expect shown(["Use|You", "Rate|", "Speed|Age"]) == "Use/Rate/Speed|You/Age"
  expect shown(["Use||", "Speed||Age"]) == "Use/Speed||Age"
}

test "case and spacing don't matter, and a header may leave out rows" {
  found = stacked(["Q1|Q2", "Which\n plan?|Your\u{a0}rôle ", "Response|Response"])
  expect find(["which plan?"], found) == [0]
  expect find(["YOUR RÔLE"], found) == [1]
  expect find(["Q2", "Response"], found) == [1]
  expect find(["Response"], found) == [0, 1]
  expect find(["Response", "Q2"], found).is_empty()
  expect find(["Which"], found).is_empty()
}

test "a title that's repeated in another case is still one section" {
  found = stacked(["Use|USE|Use", "Rate||Buy", "Speed|Price|Price"])
  expect find(["Use", "Rate", "Price"], found) == [1]
  expect find(["Use", "Price"], found) == [1, 2]
}

test "a zero-width space doesn't hide a column" {
  expect find(["Price"], stacked(["Rate|Buy", "Price\u{200b}|Price"])) == [0, 1]
  expect find(["Use", "Price"], stacked(["Use|\u{200b}", "Speed|Price"])) == [1]
}

test "a whole heading wins over a part of one" {
  found = stacked(["Tools|", "|Other"])
  expect find(["Tools"], found) == [0]
  expect find(["Tools", "Other"], found) == [1]
}

expect [0, 25, 26, 701, 702].map(column => letter(column)).join(" ") == "A Z AA ZZ AAA"

type Title = use | price

// What may come before and after a word.
table Padding | text: Str {
  nothing     | ""
  space       | " "
  line_break  | "\r\n"
  no_break    | "\u{a0}"
  zero_width  | "\u{200b}"
  mixed       | "\u{feff} \u{2060}"
}

// A header cell as someone typed it. With no title, it's blank.
data Typed { title: Title?, is_shouted: Bool, before: Padding, after: Padding }
type Columns = List<[Typed; 3]> where 1 <= it.size <= 6

fn Typed.plain(self) -> Text { @title.map(title => "the {title.name}") else "" }

fn Typed.text(self) -> Text {
  words = if @is_shouted { @plain().upper_ascii() } else { @plain() }
  "{@before.text}{words.replace(" ", "{@after.text} {@before.text}")}{@after.text}"
}

fn spelled(columns: Columns, spell: fn(Typed) -> Text) -> List<Heading> {
  unstack(List.filled_by(3, level => columns.map(column => spell(column[level]))))
}

test "however each cell is typed, a header finds the same columns" (columns: Columns) {
  plain = spelled(columns, cell => cell.plain())
  typed = spelled(columns, cell => cell.text())
  expect typed.map(heading => heading.parts.size) == plain.map(heading => heading.parts.size)
  for heading in plain + typed {
    for first in 0..heading.parts.size {
      header = heading.parts[first..]
      expect find(header, typed) == find(header, plain)
    }
  }
}
