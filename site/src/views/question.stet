// One question, with how to make the observation.
import ../key/questions { Question, method }
import ../rules/cases { Case }
import ../rules/notes { Entry }
import ../rules/thresholds { gauge_for }
import ../state
import ./answer { Choices, Measurement }
import ./section { Section }

// A barred question can still be picked from the notebook, but nobody is told how to go about it.
pub view QuestionCard(case: Case, question: Question, is_barred: Bool, on.enter: Entry) {
  live is_secured = case.notes.has_secured(question)

  <Lead case={case} asked={if is_barred { none } else { question }}>
    <p class="caption">
      "{question.effort.label} · "
      if question.is_fragile {
        <span class="amber">"Lost on turning"</span>
      } else {
        "Outlasts a turn"
      }
    </p>
    <h2>{question.prompt}</h2>
    if is_barred {
      <p class="danger">"Don't go to the row for this. Record only what you already have."</p>
    } else {
      <p class="muted">{method(question)}</p>
    }
  </Lead>
  if gauge_for(question) is some(gauge) {
    // A number that's half typed means something else in other units, so the field starts over.
    <Measurement
      key={(gauge, state.units)}
      case={case}
      gauge={gauge}
      on.answer={on.enter(:answer(value))}
    />
  } else if question.needs_jar() and not @is_secured {
    // Each jar has a button of its own, so that a double press can't fill the next one too.
    <div key={question} class="row">
      <button class="primary" on.click={on.enter(:fill_jar(question))}>
        "I've taken the sample"
      </button>
      <small class="muted">"It's safe from the turn once it's in the jar."</small>
    </div>
  } else {
    <Choices case={case} question={question} on.answer={on.enter(:answer(value))}/>
  }
}

// The cross-section, beside what the key has to say.
pub view Lead(case: Case, asked: Question? = none, children: view()) {
  <div class="lead">
    <div class="words" aria-live="polite">children()</div>
    <Section notes={case.notes} thresholds={case.thresholds} asked={asked}/>
  </div>
}
