// What the key says when it has nothing more to ask.
import ../key/questions { Question }
import ../rules/diagnosis { verdict }
import ../rules/inquiry { telling_clues }
import ../rules/yard { Case }
import ../state
import ../wording { explanation, headline }
import ./answer { is_first_click }
import ./dossier { Steps }
import ./question { Lead }

pub view Conclusion(case: Case, on.choose: Question) {
  live found = verdict(case.signs())

  // Any telling clue that's still out was skipped, or the key would be asking for it.
  live skipped = telling_clues(case.notes, case.thresholds)
  live long_shots = case.clues_at_risk().filter(question => not @skipped.has(question))

  <Lead case={case}>
    <p class="caption">"No more questions"</p>
    <h2 class.danger={@found == :fire}>{headline(@found)}</h2>
    <p class="muted explanation">{explanation(case, state.units)}</p>
  </Lead>
  if @found.suspect() is some(suspect) { <Steps suspect={suspect}/> }
  <LooseEnds
    label="Jars to read"
    questions={case.notes.unread_jars()}
    on.choose={on.choose(value)}
  />
  <LooseEnds label="Skipped, and still telling" questions={@skipped} on.choose={on.choose(value)}/>
  <LooseEnds
    label="To settle the long shots before you turn"
    questions={@long_shots}
    on.choose={on.choose(value)}
  />
}

view LooseEnds(label: Str, questions: List<Question>, on.choose: Question) {
  if questions.is_empty() { return }

  <div class="loose-ends" role="group" aria-label={label}>
    <h3 class="caption">{label}</h3>
    for question in questions {
      <button class="small" on.click={if is_first_click(event) { on.choose(question) }}>
        {question.title}
      </button>
    }
  </div>
}
