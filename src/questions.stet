// Saves the undecided questions that steer a survey's upload.
part of state

const max_questions = 64  // for each survey

// Saves an undecided question, so that the upload works on it even after its asker has left.
pub fn State.remember(edit self, header: Header, question: Question) {
  claim if (old self).is_valid() { @is_valid() and @only_refines(old self) }
  claim identical(@patches, old @patches)
  claim if succeeds {
    @surveys.row(header.name) is some(survey)
      and survey.has_header(header)
      and survey.questions.has(question)
  }

  survey = @survey_of(header)
  if not question.fits(survey.grid) { fail Rejection.outside }
  if survey.questions.has(question) { return }
  if survey.questions.size >= max_questions { fail Rejection.full }
  @surveys.put(header.name, Survey { ..survey, questions: survey.questions + [question] })
}

// Forgets a question that's settled in `seen`, unless a dispute may since have reopened it, or
// another survey has taken the name.
pub fn State.forget(edit self, header: Header, question: Question, seen: Survey) {
  claim if (old self).is_valid() { @is_valid() and @only_refines(old self) }
  claim identical(@patches, old @patches)
  claim if succeeds and (old @surveys).row(header.name) == seen {
    @surveys.row(header.name)?.questions.has(question) == false
  }

  survey = @survey_of(header)
  if survey.serial != seen.serial or survey.disputes != seen.disputes { return }
  @surveys.put(header.name, Survey {
    ..survey,
    questions: survey.questions.filter(other => other != question),
  })
}
