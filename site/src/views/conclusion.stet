// What the key says when it has nothing more to ask.
import ../key/questions { Question }
import ../rules/asking { could_confirm, offers }
import ../rules/cases { Case }
import ../rules/diagnosis { stands, verdict }
import ../rules/lamps { Lamp }
import ../rules/treating { suspects_to_treat }
import ../state
import ../wording { explanation, headline }
import ./dossier { Steps }
import ./question { Lead }

// `cases` are those of the whole row, and `lamp` is theirs.
pub view Conclusion(case: Case, cases: List<Case>, lamp: Lamp, on.choose: Question) {
  live found = verdict(case.signs())
  live offered = offers(case, cases)

  <Lead case={case}>
    <p class="caption">"No more questions"</p>
    <h2 class.danger={@found == :fire}>{headline(@found)}</h2>
    <p class="muted explanation">{explanation(case, state.units)}</p>
  </Lead>
  <Advice case={case} lamp={lamp}/>
  <LooseEnds
    label="Jars to read"
    questions={case.notes.unread_jars()}
    on.choose={on.choose(value)}
  />
  <LooseEnds
    label="Skipped, and still telling"
    questions={@offered.skipped}
    on.choose={on.choose(value)}
  />
  <LooseEnds
    label={
      if lamp.is_red {
        "To settle the long shots"
      } else {
        "To settle the long shots before you turn"
      }
    }
    questions={@offered.long_shots}
    on.choose={on.choose(value)}
  />
}

// The remedies for a stretch, as far as this lamp allows them.
pub view Advice(case: Case, lamp: Lamp) {
  leader = verdict(case.signs()).suspect()
  treated = suspects_to_treat(case, lamp)

  if leader is none and treated.is_empty() { return }

  for suspect in treated {
    <div class="treatment">
      if suspect.is_fault() { <h3>{suspect.title}</h3> }
      <Steps suspect={suspect} lamp={lamp}/>
    </div>
  }
  if could_confirm(case, lamp) is some(questions) {
    <p class="unconfirmed">
      if leader is some(waiting) and not treated.is_empty() {
        "{waiting.title} gets no remedy without a telltale sign. "
      } else {
        "No remedy is given without a telltale sign. "
      }
      if questions.is_empty() {
        "No observation is left that could show one."
      } else {
        "What could show one: {questions.map(question => question.title).join(", ")}."
      }
    </p>
  }
  if not lamp.is_red and stands(case.signs(), :smoldering) {
    <strong class="danger">
      "Smoldering hasn't been ruled out. Probe for hot spots before the machine goes in."
    </strong>
  }
}

view LooseEnds(label: Str, questions: List<Question>, on.choose: Question) {
  if questions.is_empty() { return }

  <div class="loose-ends" role="group" aria-label={label}>
    <h3 class="caption">{label}</h3>
    for question in questions {
      <button class="small" on.click={on.choose(question)}>{question.title}</button>
    }
  </div>
}
