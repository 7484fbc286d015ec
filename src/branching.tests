fn picked(choices: [Text]) -> Split { Split { choices: Set.of(choices) } }
fn chose(any_of: [Text]) -> Rule { :chose(Chose { question: "q", any_of }) }

fn decide(rule: Rule, content: Content, shown: Truth = :yes) -> Truth {
  rule.evaluate(Map.of_pairs([("q", Response { shown, content })]))
}

test "a clear or blank cell decides each kind of rule" {
  expect decide(chose(["a", "b"]), :clear(picked(["b"]))) == :yes
  expect decide(chose(["a"]), :clear(picked(["b"]))) == :no
  expect decide(:answered("q"), :clear(picked(["b"]))) == :yes
  expect decide(:wrote_in("q"), :clear(picked(["b"]))) == :no
  expect decide(:wrote_in("q"), :clear(Split { write_in: "mine" })) == :yes
  expect decide(each(chose(["a"]), :answered("q"), :wrote_in("q")), :blank) == :no
}

test "an answer is no more certain than that its question was shown" {
  shown = each(Truth.all)
  rule = each(chose(["a"]), :answered("q"), :wrote_in("q"))
  expect decide(rule, :clear(Split { ..picked(["a"]), write_in: "mine" }), shown) == shown
}

test "a flagged cell decides only what all its splits agree on" {
  splits = [picked(["a", "b", "c"]), picked(["ab", "c"])]
  expect decide(chose(["c"]), :ambiguous(splits, false)) == :yes
  expect decide(chose(["a", "ab"]), :ambiguous(splits, false)) == :yes
  expect decide(chose(["d"]), :ambiguous(splits, false)) == :no
  expect decide(chose(["a"]), :ambiguous(splits, false)) == :maybe
  expect decide(chose([each("c", "d")]), :ambiguous(splits, true)) == :maybe
  expect decide(chose(["a"]), :unrecognized) == :maybe
  expect decide(:answered("q"), :unrecognized) == :yes
}

test "doubt only spreads through a rule where it could change the outcome" {
  yes = Rule.answered("q")
  no = Rule.negated(yes)
  maybe = chose(["a"])
  expect decide(:all([yes, yes]), :unrecognized) == :yes
  expect decide(:all([maybe, yes]), :unrecognized) == :maybe
  expect decide(:all([maybe, no]), :unrecognized) == :no
  expect decide(:any([maybe, yes]), :unrecognized) == :yes
  expect decide(:any([maybe, no]), :unrecognized) == :maybe
  expect decide(:any([no, no]), :unrecognized) == :no
  expect decide(:negated(maybe), :unrecognized) == :maybe
}

test "a rule is decided if the splits agree on the whole of it, though not on its parts" {
  cell = Content.ambiguous([picked(["ab"]), picked(["a", "b"])], false)
  expect decide(:any([chose(["a"]), chose(["ab"])]), cell) == :yes
  expect decide(:all([chose(["a"]), chose(["ab"])]), cell) == :no
  expect decide(:all([chose(["a"]), :negated(chose(["b"]))]), cell) == :no
  expect decide(:any([chose(["a"]), chose(["b"])]), cell) == :maybe
  expect decide(:any([chose(["a"]), chose(["ab"])]), cell, :maybe) == :maybe
}

fn chose_in(question: Str, choice: Str) -> Rule { :chose(Chose { question, any_of: [choice] }) }

test "a rule about 60 ambiguous cells doesn't try every combination of their splits" {
  ids = List.filled_by(60, n => "q{n}")
  content = Content.ambiguous([picked(["ab"]), picked(["a", "b"])], false)
  earlier = Map.of(ids, id => (id, Response { shown: :yes, content }))
  either_split = ids.map(id => Rule.any([chose_in(id, "a"), chose_in(id, "ab")]))
  expect Rule.all(either_split).evaluate(earlier) == :yes
  expect Rule.all(either_split + [chose_in("q0", "a")]).evaluate(earlier) == :maybe

  flat = ids.flat_map(id => [chose_in(id, "a"), chose_in(id, "b")])
  expect Rule.any(flat).evaluate(earlier) == :maybe
  expect Rule.any(flat + [chose_in("q59", "ab")]).evaluate(earlier) == :yes
}
