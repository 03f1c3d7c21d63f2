// Every observation that the key knows, to make out of turn, to change or to withdraw.
import icons { Icon }
import locale
import ../key/questions { Effort, Question }
import ../state
import ../wording { answer_text }
import ../rules/cases { Case }

pub view Notebook(case: Case, on.choose: Question) {
  live at_risk = case.clues_at_risk()

  <section class="plate" aria-label="Notebook">
    <header>
      <h2>"Notebook"</h2>
      <p class="muted">
        "{case.notes.answers.size} of {Question.all.size} observed. Pick any line to answer it now. An amber dot marks a useful clue that turning would lose."
      </p>
    </header>
    <div class="pages">
      for effort in Effort.all {
        <div class="group">
          <h3 class="caption">{effort.label}</h3>
          <ul class="lines">
            for question in Question.all.filter(each_question => each_question.effort == effort) {
              <Line
                case={case}
                question={question}
                is_at_risk={@at_risk.has(question)}
                on.choose={on.choose(question)}
              />
            }
          </ul>
        </div>
      }
    </div>
  </section>
}

view Line(case: Case, question: Question, is_at_risk: Bool, on.choose) {
  live is_answered = case.notes.answers.has(question)

  <li data-question={question} tabindex="-1">
    <button class="plain entry" on.click={on.choose()}>
      <span class="lamp" class.lit={is_at_risk}></span>
      <strong>{question.title}</strong>
      <span class="status-text" class.muted={not @is_answered}>{status(case, question)}</span>
      if is_at_risk { <span class="sr-only">"At risk"</span> }
    </button>
    if @is_answered {
      <Eraser label="Withdraw {question.title}" on.erase={state.enter(case, :withdraw(question))}/>
    } else if case.notes.jars.has(question) {
      <Eraser label="Discard {question.title}" on.erase={state.enter(case, :empty_jar(question))}/>
    }
  </li>
}

view Eraser(label: Str, on.erase) {
  <button class="ghost icon small" aria-label={label} data-tip={label} on.click={on.erase()}>
    <Icon name={icons.x}/>
  </button>
}

fn status(case: Case, question: Question) -> Text {
  if case.notes.sign(question, case.thresholds) is some(sign) {
    return answer_text(case, sign, state.units)
  }

  if case.notes.jars.get(question) is some(filled_at) {
    return "Filled {locale.date_time(filled_at, date_style: :short)}"
  }

  if case.notes.skipped.has(question) { "Skipped" } else { "—" }
}
