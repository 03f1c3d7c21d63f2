// The board of suspects. Each keeps its place, and brightens or dims as the answers come in.
import ../key/suspects { Suspect }
import ../rules/cases { Case }
import ../rules/diagnosis { brightness, objections, points, ranking }
import ../state
import ../wording { clue_text }
import ./dossier { Dossier }

// `cases` are those of the whole row, and `children` are the buttons above the board.
pub view Suspects(case: Case, cases: List<Case>, children: view()) {
  var opened: Suspect? = none

  <section class="plate suspects" aria-label="Suspects">
    <header>
      <h2 class="caption">
        "{ranking(case.signs()).size} of {Suspect.all.size} suspects standing"
      </h2>
      children()
    </header>
    <ul class="board">
      for suspect in Suspect.all {
        <li><Tile case={case} suspect={suspect} on.open={@opened = suspect}/></li>
      }
    </ul>
    if @opened is some(suspect) {
      <Dossier case={case} cases={cases} suspect={suspect} on.close={@opened = none}/>
    }
  </section>
}

view Tile(case: Case, suspect: Suspect, on.open) {
  live signs = case.signs()
  live against = objections(@signs, suspect)
  live percent = brightness(@signs, suspect)

  <button
    class="plain tile"
    class.dismissed={not @against.is_empty()}
    class.bright={@percent >= 55}
    data-suspect={suspect}
    on.click={on.open()}
  >
    <span class="light" style.opacity={F64(@percent) / 100.0}></span>
    <strong>{suspect.title}</strong>
    if @against.first() is some(sign) {
      <small>
        "✕ {clue_text(case, sign, state.units)}"
        if @against.size > 1 { ", and {@against.size - 1} more" }
      </small>
    } else if points(@signs, suspect) > 0 {
      <small>{points(@signs, suspect).with_noun("point", "points")}</small>
    } else {
      <small>"Possible"</small>
    }
  </button>
}
