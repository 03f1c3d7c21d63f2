// Two suspects side by side, on just the observations that tell them apart.
import fields
import extra/data_table
import widgets/dialog
import ../key/profiles { fit }
import ../key/questions { Question }
import ../key/suspects { Suspect }
import ../rules/asking { barred_questions }
import ../rules/cases { Case }
import ../rules/comparison { distinctive, closest_pair }
import ../rules/inquiry { tells_apart }
import ../state
import ../wording { answer_text, standing_text }

data Difference { question: Question, title: Text }
pub Difference is fields.Fields

// `cases` are those of the whole row.
pub view Compare(case: Case, cases: List<Case>, on.choose: Question, on.close) {
  var first = closest_pair(case.signs()).0
  var second = closest_pair(case.signs()).1

  live barred = barred_questions(cases)
  live differences = Question.all
    .filter(question => tells_apart(question, [@first, @second]))
    .map(question => Difference { question, title: question.title })
  live columns = [
    data_table.column("title", "Observation", sortable: false),
    data_table.column("first", @first.title, cell_class: "wrap", has_data: false),
    data_table.column("second", @second.title, cell_class: "wrap", has_data: false),
    data_table.column("found", "You found", cell_class: "wrap", has_data: false),
  ]
  live table = data_table.table(@differences, row => row.title, @columns)

  <dialog.Dialog class="roomy" aria-label="Compare suspects" on.close={on.close()}>
    <header class="dialog-head">
      <h2>"Compare suspects"</h2>
      <button class="small" on.click={on.close()}>"Close"</button>
    </header>
    <div class="rivals">
      <Picker case={case} label="First suspect" suspect={edit @first}/>
      <Picker case={case} label="Second suspect" suspect={edit @second}/>
    </div>
    <p class="muted">
      "These observations tell the two apart, with the easiest first. A ✕ dismisses that suspect."
    </p>
    <data_table.Table table={@table} label="Differences" empty="Pick two different suspects.">
      view cell(row, field) {
        match field {
          "first" => <Answers case={case} question={row.question} suspect={@first} rival={@second}/>
          "second" => <Answers
            case={case}
            question={row.question}
            suspect={@second}
            rival={@first}
          />
          "found" => <Found
            case={case}
            question={row.question}
            is_barred={@barred.has(row.question)}
            on.choose={on.choose(row.question)}
          />
          else => "{row.title}"
        }
      }
    </data_table.Table>
  </dialog.Dialog>
}

view Picker(case: Case, label: Str, edit suspect: Suspect) {
  <div class="rival">
    <select aria-label={label} value={edit @suspect}>
      for choice in Suspect.all { <option value={choice.name}>{choice.title}</option> }
    </select>
    <small>{standing_text(case, @suspect, state.units)}</small>
  </div>
}

view Answers(case: Case, question: Question, suspect: Suspect, rival: Suspect) {
  <span class="answers">
    for sign in distinctive(suspect, rival, question) {
      <span
        class="answer"
        data-fit={fit(sign, suspect)}
        class.seen={case.notes.sign(question, case.thresholds) == sign}
      >
        if fit(sign, suspect) == :rules_out {
          "✕ {sign.label}"
        } else {
          "{sign.label} +{fit(sign, suspect).points}"
        }
      </span>
    }
  </span>
}

view Found(case: Case, question: Question, is_barred: Bool, on.choose) {
  if case.notes.sign(question, case.thresholds) is some(sign) {
    {answer_text(case, sign, state.units)}
  } else if is_barred and not case.notes.jars.has(question) {
    <span class="danger">"Not while the lamp is red"</span>
  } else {
    <button class="small" aria-label="Observe {question.title}" on.click={on.choose()}>
      "Observe"
    </button>
  }
}
