// Loads the files on the command line, and pairs each export with its questionnaire.
import cli
import io
import ./exports { Respondent }
import ./questionnaires { Invalid, Questionnaire }
import ./series { Series }

// An export on the command line. It's first if it comes right after its questionnaire.
pub data Source { file: Str, name: Str, text: Str, is_first: Bool }

// How many people an export has, and how many of them didn't finish.
pub data Turnout { people: Int, unfinished: Int }

pub data Quarter {
  name: Text,
  questionnaire: Questionnaire,
  respondents: List<Respondent>,
  turnout: Turnout,
}

pub fn Quarter.new(
  name: Str,
  questionnaire: Questionnaire,
  take respondents: List<Respondent>,
  finished_only: Bool = false,
) -> Quarter {
  // Everyone is in the turnout, even if they're left out.
  claim result.turnout.people == (old respondents).size
  claim result.turnout.unfinished == (old respondents).count(person => not person.has_finished)

  // Leaving them out is the same as deleting their rows.
  claim result.name == name and identical(result.questionnaire, questionnaire)
  claim result.respondents
    == if finished_only {
      (old respondents).filter(person => person.has_finished)
    } else {
      old respondents
    }

  unfinished = respondents.count(person => not person.has_finished)
  turnout = Turnout { people: respondents.size, unfinished }
  if finished_only { respondents.retain(person => person.has_finished) }
  Quarter { name, questionnaire, respondents, turnout }
}

pub fn load(files: [cli.File], finished_only: Bool) -> List<Quarter> {
  var quarters = List<Quarter>(), following: Series? = none
  for_each_export(files, (source, questionnaire) => {
    Source { file, name, text, is_first } = source
    if quarters.any(quarter => quarter.name == name) {
      fail Invalid { message: "an earlier export is also named \"{name}\"" }
    }

    if finished_only and questionnaire.finished is none {
      fail Invalid { message: `--finished-only needs its questionnaire to have "finished"` }
    }

    respondents = exports.read_respondents(text, questionnaire)
    if is_first { following = Series.new(questionnaire) }
    edit current = following else panic("each export has a questionnaire before it")
    current.add(file, exports.read_headings(text, questionnaire))
    quarters.push(Quarter.new(name, questionnaire, respondents, finished_only))
  })

  quarters
}

// Calls `visit` with each export, and the last questionnaire before it.
pub fn for_each_export(files: [cli.File], visit: fn(Source, Questionnaire) fails Invalid) {
  var current: Questionnaire? = none
  for index, file in files {
    text = io.read_text(file.path()) catch e { fail Invalid { message: "{e.unquoted()}" } }
    {
      if is_questionnaire(file) {
        if index + 1 == files.size or is_questionnaire(files[index + 1]) {
          fail Invalid { message: "no export comes after this questionnaire" }
        }

        current = questionnaires.parse(text)
      } else {
        questionnaire = current
          else fail Invalid { message: "no questionnaire (.json) comes before this export" }
        name = quarter_name(file.text())
        is_first = is_questionnaire(files[index - 1])
        visit(Source { file: file.text(), name, text, is_first }, questionnaire)
      }
    } catch e {
      fail Invalid { message: "{file.text()}: {e.message}" }
    }
  }
}

fn is_questionnaire(file: cli.File) -> Bool { file.text().lower_ascii().ends_with(".json") }

fn quarter_name(path: Str) -> Str {
  name = path.cut_last('/').1 else path
  if name.lower_ascii().ends_with(".csv") { name.cut_last('.').0 } else { name }
}

expect quarter_name("exports/2026.Q1.CSV") == "2026.Q1"
expect quarter_name("2026.Q1") == "2026.Q1"
