// untangle COMMAND QUESTIONNAIRE EXPORT...
//
// No answers or counts are printed until every input has been read and checked.
import cli
import csv
import io
import system
import ./answers
import ./caveats
import ./columns
import ./counts
import ./exports
import ./inputs
import ./layouts
import ./progress
import ./quarters { Quarter }
import ./questionnaires { Invalid }
import ./reports { Findings, Report }

// Turns survey exports into tidy CSV. Each FILE is a questionnaire (.json), or else a quarter's
// export (CSV), which is read with the last questionnaire before it.
data Options {
  spreadsheet: Bool,    // write for Excel, with a ' before text that could run as a formula
  finished_only: Bool,  // leave those who didn't finish out of the answers and counts
  command: Command,
}

type Command =
  | answers(file: Files)  // print one record for each answer
  | counts(file: Files)   // print the counts, with the quarters side by side
  | columns(file: Files)  // print each column's heading, and the question that it maps to

type Files = List<cli.File> where it.size > 0

Options is cli.Cli { command as "COMMAND" }

// Takes one row of the output.
type PrintRow = fn([Text]) fails io.Error

fn print_answers(all: [Quarter], print_row: PrintRow) {
  print_row(answers.header)
  for quarter in all {
    var findings = Findings.new()
    for respondent in quarter.respondents {
      found = progress.responses_of(respondent, quarter.questionnaire)
      findings.add(quarter.questionnaire, found)
      for index, question in quarter.questionnaire.questions {
        response = found.get(question.id) else panic("each question has a response")
        for record in answers.records(question, response, respondent.cells[index]) {
          print_row(record.row(quarter.name, respondent.id, question.id))
        }
      }
    }

    for line in Report.new(quarter, findings).lines() { print_message(line) }
  }
}

fn print_counts(all: [Quarter], print_row: PrintRow) {
  counted = all.map(quarter => counts.count(quarter))
  for row in counts.compare(counted) { print_row(row) }
  for quarter in counted {
    for line in quarter.report.lines() { print_message(line) }
  }

  for caveat in caveats.between(counted) { print_message(caveat) }
}

// The headings are printed even if they can't be mapped, since that's when they're needed most.
fn print_columns(files: [cli.File], print_row: PrintRow) {
  var rows: List<List<Text>> = [columns.header], problem: Invalid? = none
  inputs.for_each_questionnaire(files, (questionnaire, following) => {
    inputs.for_each_export(following, source => {
      found = exports.read_headings(source.text, questionnaire)
      mapping = layouts.find(found, questionnaire) catch e {
        rows.append(columns.rows(source.name, found, []))
        fail e
      }

      rows.append(columns.rows(source.name, found, mapping.placements))
    })
  }) catch e {
    problem = e
  }

  for row in rows { print_row(row) }
  if problem is some(e) { fail e }
}

// Control characters are escaped, since a message may quote an export.
fn print_message(message: Str) { Log.line("untangle: {system.unquoted_line(message)}") }

// How many of the first columns hold text, which a spreadsheet mustn't turn into numbers or dates.
table text_columns(command: Command) -> Size {
  :answers(_) => answers.header.size
  :counts(_)  => counts.first_columns.size
  :columns(_) => columns.header.size
}

fn sheet_writer(text_cells: Size) -> csv.Writer {
  csv.Writer.for_people(',', List.filled(text_cells, csv.ColumnFormat.words))
}

// Excel only takes a file for UTF-8 if it starts with a byte-order mark. The whole header is text,
// even above the columns of numbers.
fn sheet_start(header: [Text]) -> Text {
  var writer = sheet_writer(header.size)
  writer.write_row(header)
  "\u{feff}{writer.take_text()}"
}

fn run(options: Options) {
  var writer = if options.spreadsheet {
    sheet_writer(text_columns(options.command))
  } else {
    csv.Writer.for_programs(',', line_ending: :lf)
  }

  var starts_sheet = options.spreadsheet
  io.with_stdout(add => {
    print_table(options, row => {
      if replace(edit starts_sheet, false) {
        add(sheet_start(row))
      } else {
        writer.write_row(row)
        add(writer.take_text())
      }
    })
  })
}

fn print_table(options: Options, print_row: PrintRow) {
  match options.command {
    :answers(files) => print_answers(quarters.load(files, options.finished_only), print_row)
    :counts(files) => print_counts(quarters.load(files, options.finished_only), print_row)
    :columns(files) => print_columns(files, print_row)
  }
}

fn main() -> u8 {
  options = cli.read<Options>("untangle") catch e { return cli.report(e) }
  run(options) catch failure {
    match failure {
      Invalid(e) => {
        print_message(e.message)
        return 2
      }
      io.Error(e) => {
        print_message("the output is incomplete: {e}")
        return 3
      }
    }
  }

  0
}
