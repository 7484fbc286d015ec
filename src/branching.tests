fn picked(choices: [Text]) -> Split { Split { choices: Set.of(choices) } }
fn chose(any_of: [Text]) -> Rule { :chose(Chose { question: "q", any_of }) }

fn decide(rule: Rule, content: Content, shown: Truth = :yes) -> Truth {
  rule.evaluate(Map.of_pairs([("q", Response { shown, content })]))
}

test "a clear or blank cell decides each kind of rule" {
  expect decide(chose(["a", "b"]), :clear(picked(["b"]))) == :yes
  expect decide(chose(["a"]), :clear(picked(["b"]))) == :no
  expect decide(:answered("q"), :clear(picked(["b"]))) == :yes
  expect decide(:wrote_in("q"), :clear(picked(["b"]))) == :no
  expect decide(:wrote_in("q"), :clear(Split { write_in: "mine" })) == :yes
  expect decide(each(chose(["a"]), :answered("q"), :wrote_in("q")), :blank) == :no
}

test "an answer is no more certain than that its question was shown" {
  shown = each(Truth.all)
  rule = each(chose(["a"]), :answered("q"), :wrote_in("q"))
  expect decide(rule, :clear(Split { ..picked(["a"]), write_in: "mine" }), shown) == shown
}

test "a flagged cell decides only what all its splits agree on" {
  splits = [picked(["a", "b", "c"]), picked(["ab", "c"])]
  expect decide(chose(["c"]), :ambiguous(splits, false)) == :yes
  expect decide(chose(["a", "ab"]), :ambiguous(splits, false)) == :yes
  expect decide(chose(["d"]), :ambiguous(splits, false)) == :no
  expect decide(chose(["a"]), :ambiguous(splits, false)) == :maybe
  expect decide(chose([each("c", "d")]), :ambiguous(splits, true)) == :maybe
  expect decide(chose(["a"]), :unrecognized) == :maybe
  expect decide(:answered("q"), :unrecognized) == :yes
}

test "doubt only spreads through a rule where it could change the outcome" {
  yes = Rule.answered("q")
  no = Rule.negated(yes)
  maybe = chose(["a"])
  expect decide(:all([yes, yes]), :unrecognized) == :yes
  expect decide(:all([maybe, yes]), :unrecognized) == :maybe
  expect decide(:all([maybe, no]), :unrecognized) == :no
  expect decide(:any([maybe, yes]), :unrecognized) == :yes
  expect decide(:any([maybe, no]), :unrecognized) == :maybe
  expect decide(:any([no, no]), :unrecognized) == :no
  expect decide(:negated(maybe), :unrecognized) == :maybe
}

test "a rule is decided if the splits agree on the whole of it, though not on its parts" {
  cell = Content.ambiguous([picked(["ab"]), picked(["a", "b"])], false)
  expect decide(:any([chose(["a"]), chose(["ab"])]), cell) == :yes
  expect decide(:all([chose(["a"]), chose(["ab"])]), cell) == :no
  expect decide(:all([chose(["a"]), :negated(chose(["b"]))]), cell) == :no
  expect decide(:any([chose(["a"]), chose(["b"])]), cell) == :maybe
  expect decide(:any([chose(["a"]), chose(["ab"])]), cell, :maybe) == :maybe
}

fn chose_in(question: Str, choice: Str) -> Rule { :chose(Chose { question, any_of: [choice] }) }

test "a rule about 60 ambiguous cells doesn't try every combination of their splits" {
  ids = List.filled_by(60, n => "q{n}")
  content = Content.ambiguous([picked(["ab"]), picked(["a", "b"])], false)
  earlier = Map.of(ids, id => (id, Response { shown: :yes, content }))
  either_split = ids.map(id => Rule.any([chose_in(id, "a"), chose_in(id, "ab")]))
  expect Rule.all(either_split).evaluate(earlier) == :yes
  expect Rule.all(either_split + [chose_in("q0", "a")]).evaluate(earlier) == :maybe

  flat = ids.flat_map(id => [chose_in(id, "a"), chose_in(id, "b")])
  expect Rule.any(flat).evaluate(earlier) == :maybe
  expect Rule.any(flat + [chose_in("q59", "ab")]).evaluate(earlier) == :yes
}

// Each rating is in doubt, as it is after a flagged answer to the question that opens the grid.
fn doubtful_grid(ratings: [Text]) -> Map<Text, Response> {
  var grid = Map<Text, Response>()
  for row, rating in ratings {
    grid["f{row}"] = Response { shown: :maybe, content: :clear(picked([rating])) }
  }

  grid
}

fn gave(any_of: [Text], rows: Int) -> Rule {
  :any(List.filled_by(rows, row => Rule.chose(Chose { question: "f{row}", any_of })))
}

type Rating = Int where 1 <= it <= 5
type Ratings = List<Rating> where 1 <= it.size <= 8

test "however a rule on a grid is worded, any ratings are no trouble" (
  usual: Rating,
  last: Ratings,
) {
  ratings = (List.filled(40, usual) + last).map(rating => "{rating}")
  [one, two, either] = [
    gave(["1"], ratings.size),
    gave(["2"], ratings.size),
    gave(["1", "2"], ratings.size),
  ]
  :any(ones) = one else panic("it's a list")
  wordings: List<Rule> = [
    :all([either, :negated(one)]),
    :all([:negated(one), :any([one, two])]),
    :all([either] + ones.map(rule => Rule.negated(rule))),
    :negated(:any([one, :negated(either)])),
  ]

  for rule in wordings {
    expect rule.evaluate(doubtful_grid(ratings)) == if ratings.has("2") { :maybe } else { :no }
  }
}

// A rule on three questions.
type Subject = p | q | r

type Outline =
  | chose(Subject, is_first: Bool)
  | answered(Subject)
  | wrote_in(Subject)
  | all(Outlines)
  | any(Outlines)
  | negated(Outline)

type Outlines = List<Outline> where 1 <= it.size <= 3

// Each list in the rule gets `idle` too, which has to be a rule that's never met.
fn Outline.rule(self, idle: Rule) -> Rule {
  match self {
    :chose(subject, is_first) => chose_in(subject.name, if is_first { "a" } else { "b" })
    :answered(subject) => :answered(subject.name)
    :wrote_in(subject) => :wrote_in(subject.name)
    :all(parts) => :all(parts.map(part => Rule.any([idle, part.rule(idle)])))
    :any(parts) => :any(parts.map(part => Rule.any([idle, part.rule(idle)])))
    :negated(part) => :negated(part.rule(idle))
  }
}

type Cell = blank | clear | a_or_b | both_or_typed | unrecognized

fn Cell.content(self) -> Content {
  match self {
    :blank => :blank
    :clear => :clear(picked(["a"]))
    :a_or_b => :ambiguous([picked(["a"]), picked(["b"])], false)
    :both_or_typed => :ambiguous([picked(["a", "b"]), Split { write_in: "mine" }], false)
    :unrecognized => :unrecognized
  }
}

// Returns what may really have happened. An unrecognized cell stays unknown.
fn model_readings(response: Response) -> List<Response> {
  if response.content is :unrecognized { return [response] }
  var found = List<Response>()
  if response.shown is not :yes { found.push(Response { shown: :no, content: :blank }) }
  if response.shown is :no { return found }
  :ambiguous(splits, _) =
    response.content else return found + [Response { ..response, shown: :yes }]
  found + splits.map(split => Response { shown: :yes, content: :clear(split) })
}

// Takes the worst of an `all` and the best of an `any`, for one reading of each question.
fn Outline.model(self, readings: [Response]) -> Truth {
  match self {
    :chose(subject, _) | :answered(subject) | :wrote_in(subject) =>
      @rule(:any([])).evaluate(Map.of_pairs([("{subject.name}", readings[Int(subject)])]))
    :all(parts) => Truth.all[parts.map(part => Int(part.model(readings))).min() else 2]
    :any(parts) => Truth.all[parts.map(part => Int(part.model(readings))).max() else 0]
    :negated(part) => Truth.all[2 - Int(part.model(readings))]
  }
}

test "cells in doubt that can't matter to a rule change neither its outcome nor its speed" (
  outline: Outline,
  cells: [(Truth, Cell); 3],
) {
  responses = cells.map(((shown, cell)) => Response { shown, content: cell.content() })
  var earlier = doubtful_grid(List.filled(30, "4")), outcomes = Set<Truth>()
  for subject in Subject.all { earlier[subject.name] = responses[Int(subject)] }

  // The second is never met, and the third never missed, unless a cell is unrecognized.
  opposed: Outlines = [outline, :negated(outline)]
  for tried in [outline, :all(opposed), :any(opposed)] {
    outcomes.clear()
    for p in model_readings(responses[0]) {
      for q in model_readings(responses[1]) {
        for r in model_readings(responses[2]) { outcomes.add(tried.model([p, q, r])) }
      }
    }

    // The grid is named by tests that fail, or else by open ones in a list that fails anyway.
    for idle in [gave(["1"], 30), :all([gave(["4"], 30), chose_in("f0", "1")])] {
      expect tried.rule(idle).evaluate(earlier)
        == if outcomes.keys() is [only] { only } else { :maybe }
    }
  }
}
