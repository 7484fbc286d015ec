// Reads the files on the command line in order, and pairs each export with its questionnaire.
import cli
import io
import ./questionnaires { Invalid, Questionnaire }

// An export on the command line, with the name of its quarter.
pub data Source { file: Str, name: Str, text: Str }

// Calls `visit` with each questionnaire, and the files of the exports that follow it.
pub fn for_each_questionnaire(
  files: [cli.File],
  visit: fn(Questionnaire, [cli.File]) fails Invalid,
) {
  var rest = files
  while rest.first() is some(file) {
    count = rest[1..].find_where(later => is_questionnaire(later)) else (rest.size - 1)
    following = rest[1..1 + count]
    text = text_of(file)
    questionnaire = parse(file, text, following) catch e { fail in_file(file, e) }
    visit(questionnaire, following)
    rest = rest[1 + count..]
  }
}

// Calls `visit` with each export. If that fails, the message gets the file's name.
pub fn for_each_export(files: [cli.File], visit: fn(Source) fails Invalid) {
  for file in files {
    text = text_of(file)
    name = quarter_name(file.text())
    visit(Source { file: file.text(), name, text }) catch e { fail in_file(file, e) }
  }
}

fn parse(file: cli.File, text: Str, following: [cli.File]) -> Questionnaire {
  if not is_questionnaire(file) {
    fail Invalid { message: "no questionnaire (.json) comes before this export" }
  }

  if following.is_empty() {
    fail Invalid { message: "no export comes after this questionnaire" }
  }

  questionnaires.parse(text)
}

fn text_of(file: cli.File) -> Text {
  io.read_text(file.path()) catch e { fail Invalid { message: "{e.unquoted()}" } }
}

fn in_file(file: cli.File, problem: Invalid) -> Invalid {
  Invalid { message: "{file.text()}: {problem.message}" }
}

fn is_questionnaire(file: cli.File) -> Bool { file.text().lower_ascii().ends_with(".json") }

fn quarter_name(path: Str) -> Str {
  name = path.cut_last('/').1 else path
  if name.lower_ascii().ends_with(".csv") { name.cut_last('.').0 } else { name }
}

expect quarter_name("exports/2026.Q1.CSV") == "2026.Q1"
expect quarter_name("2026.Q1") == "2026.Q1"
