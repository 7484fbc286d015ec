import ./responses { Content, Status }
import ./splitting { Split }

// What a cell's status is before anyone asks how far the person got.
table Cell     | status: Status | is_blank: Bool {
  answered     | :answered      | false
  ambiguous    | :ambiguous     | false
  unrecognized | :unrecognized  | false
  skipped      | :skipped       | true
  not_shown    | :not_shown     | true
  stray        | :stray         | false
  maybe_filled | :maybe_shown   | false
  maybe_blank  | :maybe_shown   | true
}

fn Cell.response(self) -> Response {
  shown: Truth = match @status {
    :not_shown | :stray => :no
    :maybe_shown => :maybe
    else => :yes
  }

  content: Content = match self {
    :ambiguous => :ambiguous([Split { write_in: "a" }, Split { write_in: "b" }], false)
    :unrecognized => :unrecognized
    else => if @is_blank { :blank } else { :clear(Split { write_in: "a" }) }
  }

  Response { shown, content }
}

type Page = List<Cell> where 1 <= it.size <= 3

// Gives each page the first row that fits of NOTES.md's table: reached, in doubt or not reached.
fn model_statuses(pages: [Page]) -> List<Status> {
  var statuses = List<Status>()
  for number, page in pages {
    from_here = pages[number..].flat_map(later => later)
    for cell in page {
      if from_here.any(other => other is :answered | :ambiguous | :unrecognized) {
        statuses.push(cell.status)
      } else if from_here.has(:maybe_filled) {
        statuses.push(if cell is :skipped { :maybe_shown } else { cell.status })
      } else {
        statuses.push(if cell.is_blank { :not_reached } else { cell.status })
      }
    }
  }

  statuses
}

fn expect_as_model(pages: [Page]) {
  var questions = List<Question>(), found = Map<Text, Response>()
  for page in pages {
    for place, cell in page {
      id = "q{questions.size}"
      questions.push(Question { id, header: [id], kind: :text, same_page: place > 0 })
      found[id] = cell.response()
    }
  }

  cut_short(edit found, questions)
  expect found.map((_, response) => response.status()) == model_statuses(pages)
}

test "every three cells, on pages of every size, get the model's statuses" {
  for a in Cell.all {
    for b in Cell.all {
      for c in Cell.all {
        expect_as_model([[a], [b], [c]])
        expect_as_model([[a, b], [c]])
        expect_as_model([[a], [b, c]])
        expect_as_model([[a, b, c]])
      }
    }
  }
}

test "any number of pages get the model's statuses" (pages: List<Page>) { expect_as_model(pages) }
