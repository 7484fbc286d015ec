// Loads each export on the command line as a quarter.
import cli
import ./exports { Export, Respondent }
import ./inputs
import ./questionnaires { Invalid, Questionnaire }
import ./series { Series }

pub data Quarter {
  name: Text,
  questionnaire: Questionnaire,
  respondents: List<Respondent>,
  left_out: Int,  // how many people --finished-only took out of `respondents`
}

pub fn Quarter.new(
  name: Str,
  questionnaire: Questionnaire,
  take respondents: List<Respondent>,
  finished_only: Bool = false,
) -> Quarter {
  // Everyone is accounted for, and so is everyone who didn't finish.
  claim result.left_out + result.respondents.size == (old respondents).size
  claim result.left_out + result.respondents.count(person => not person.has_finished)
    == (old respondents).count(person => not person.has_finished)

  // Leaving them out is the same as deleting their rows.
  claim result.name == name and identical(result.questionnaire, questionnaire)
  claim result.respondents
    == if finished_only {
      (old respondents).filter(person => person.has_finished)
    } else {
      old respondents
    }

  people = respondents.size
  if finished_only { respondents.retain(person => person.has_finished) }
  Quarter { name, questionnaire, left_out: people - respondents.size, respondents }
}

pub fn load(files: [cli.File], finished_only: Bool) -> List<Quarter> {
  var quarters = List<Quarter>()
  inputs.for_each_questionnaire(files, (questionnaire, following) => {
    var compared = Series.new(questionnaire)
    inputs.for_each_export(following, source => {
      if quarters.any(quarter => quarter.name == source.name) {
        fail Invalid { message: "an earlier export is also named \"{source.name}\"" }
      }

      if finished_only and questionnaire.finished is none {
        fail Invalid { message: `--finished-only needs its questionnaire to have "finished"` }
      }

      Export { mapping, respondents } = exports.read(source.text, questionnaire)
      compared.add(source.file, mapping)
      quarters.push(Quarter.new(source.name, questionnaire, respondents, finished_only))
    })
  })

  quarters
}
