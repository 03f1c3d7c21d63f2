// The key at work on one case. It asks its questions, and says when it has no more.
import ../key/questions { Question }
import ../rules/asking { barred_questions, question_to_ask }
import ../rules/cases { Case }
import ../rules/diagnosis { ranking }
import ../rules/lamps { lamp_for }
import ../rules/notes { Entry }
import ../state
import ../wording { clue_text, key_warning, span_text }
import ./clicks { is_first_click }
import ./conclusion { Conclusion }
import ./question { QuestionCard }

// `cases` are those of the whole row. `chosen` is a question that the person has picked in place of
// the key's own.
pub view Keying(row_name: Str, case: Case, cases: List<Case>, edit chosen: Question?) {
  var last_answered: Question? = none

  live lamp = lamp_for(cases)
  live asked = @chosen else question_to_ask(case, cases)

  fn enter(entry: Entry) {
    state.enter(case, entry)
    @chosen = none
    @last_answered = if entry is :answer(reading) { reading.question() } else { none }

    // If the next question takes a number, it can be typed at once.
    Window.focus_match("#reading", 0)
  }

  <section id="keying" class="plate keying" aria-label="The key" tabindex="-1">
    <p class="whereabouts">
      <strong>{row_name}</strong>
      <span>{span_text(case.place.span, state.units)}</span>
    </p>
    if key_warning(@lamp) is some(warning) { <p class="keep-out danger">{warning}</p> }
    if @asked is some(question) {
      <QuestionCard
        case={case}
        question={question}
        is_barred={barred_questions(cases).has(question)}
        on.enter={enter(value)}
      />
    } else {
      <Conclusion case={case} cases={cases} lamp={@lamp} on.choose={@chosen = value}/>
    }
    <footer>
      if @last_answered is some(question) {
        <Receipt case={case} question={question} on.undo={enter(:withdraw(question))}/>
      }
      if @chosen is not none {
        <button class="small end" on.click={@chosen = none}>"Back to the key"</button>
      } else if @asked is some(question) {
        // The button stays, so a double click would skip the next question too.
        <button class="small end" on.click={if is_first_click(event) { enter(:skip(question)) }}>
          "Skip"
        </button>
      }
    </footer>
  </section>
}

// Says what the latest answer did, and offers to take it back.
view Receipt(case: Case, question: Question, on.undo) {
  sign = case.notes.sign(question, case.thresholds) else return
  without = case.signs().filter(other => other != sign)
  dismissed = ranking(without).size - ranking(case.signs()).size

  <small class="receipt">
    "“{clue_text(case, sign, state.units)}” dismissed {dismissed.with_noun("suspect", "suspects")}."
  </small>
  <button class="link small" on.click={on.undo()}>"Withdraw it"</button>
}
