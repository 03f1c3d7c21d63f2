// One suspect in full, with the answers for and against it.
import widgets/dialog
import ../key/profiles { Fit, fit }
import ../key/questions { Question }
import ../key/remedies { remedy, steps }
import ../key/signs { Sign }
import ../key/suspects { Suspect }
import ../rules/cases { Case }
import ../rules/diagnosis { objections, support }
import ../rules/lamps { Lamp, lamp_for }
import ../rules/treating { may_suggest }
import ../state
import ../wording { clue_text, labels_that_fit }

pub view Dossier(case: Case, cases: List<Case>, suspect: Suspect, on.close) {
  live lamp = lamp_for(cases)
  live against = objections(case.signs(), suspect)
  live in_favor = support(case.signs(), suspect)

  <dialog.Dialog class="roomy" aria-label={suspect.title} on.close={on.close()}>
    <header class="dialog-head">
      <h2>{suspect.title}</h2>
      if @against.is_empty() {
        <span class="badge success">"Standing"</span>
      } else {
        <span class="badge">"Dismissed"</span>
      }
      <button class="small" on.click={on.close()}>"Close"</button>
    </header>
    <p>{remedy(suspect).cause}</p>
    if not @against.is_empty() { <Objections case={case} signs={@against}/> }
    if not @in_favor.is_empty() {
      <h3 class="caption">"Speaking for it"</h3>
      <ul class="lines support">
        for sign in @in_favor {
          <li>
            <span>{clue_text(case, sign, state.units)}</span> <small>
              "{fit(sign, suspect).label}, +{fit(sign, suspect).points}"
            </small>
          </li>
        }
      </ul>
    }
    if may_suggest(suspect, @lamp) {
      <Steps suspect={suspect} lamp={@lamp}/>
    } else {
      <p class="danger">"Its remedy is withheld while this row must not be turned."</p>
    }
    <Profile suspect={suspect}/>
  </dialog.Dialog>
}

view Objections(case: Case, signs: List<Sign>) {
  <h3 class="caption">"Dismissed by"</h3>
  <ul class="lines objections">
    for sign in signs {
      <li>
        <span>{clue_text(case, sign, state.units)}</span>
        <button
          class="small"
          aria-label="Withdraw {sign.question.title}"
          on.click={state.enter(case, :withdraw(sign.question))}
        >
          "Withdraw"
        </button>
      </li>
    }
  </ul>
  if signs.size > 1 {
    <small class="muted">
      "Each of these is enough alone, so it returns when they're all withdrawn."
    </small>
  }
}

pub view Steps(suspect: Suspect, lamp: Lamp) {
  <div class="remedy">
    <h3><span class="caption">"Remedy"</span> " {remedy(suspect).order.label}"</h3>
    <ol>
      for step in steps(suspect, lamp == :fire) { <li>{step}</li> }
    </ol>
  </div>
}

view Profile(suspect: Suspect) {
  <details>
    <summary>"How the key knows it"</summary>
    <div class="profile">
      for kind in [Fit.telltale, :typical, :rules_out] {
        <div data-fit={kind}>
          <h3 class="caption">{kind.label}</h3>
          for question in Question.all {
            labels = labels_that_fit(question, suspect, kind)
            if labels.is_empty() { continue }
            <p><span class="muted">"{question.title}: "</span> {labels}</p>
          }
        </div>
      }
    </div>
  </details>
}
