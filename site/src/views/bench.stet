// Everything about the row that's been picked.
import ../key/questions { Question }
import ../rules/yard { Case, Windrow }
import ../state
import ./history { History, OldJars }
import ./keying { Keying }
import ./lamp { LampReadout }
import ./notebook { Notebook }
import ./suspects { Suspects }
import ./turning { TurnButton }

pub view Bench(windrow: Windrow) {
  live cases = windrow.open_cases(state.thresholds)
  live case = @cases[0]

  <div class="halves">
    <section class="plate row-head" aria-label="This row">
      <header><h2>{windrow.name}</h2></header>
    </section>
    <section class="plate lamp-head" aria-label="The lamp">
      <LampReadout cases={@cases}/>
      <TurnButton windrow={windrow} cases={@cases}/>
    </section>
  </div>
  <OldJars windrow={windrow}/>

  // Each case starts afresh, so nothing that was half entered crosses a turn.
  <OpenCase key={@case.place} case={@case}/>
  <History windrow={windrow}/>
}

view OpenCase(case: Case) {
  var chosen: Question? = none

  fn choose(question: Question) {
    @chosen = question
    Window.scroll_into_view("keying")
    Window.focus("keying")
  }

  <div class="halves">
    <Keying case={case} chosen={edit @chosen}/>
    <Suspects case={case}/>
  </div>
  <Notebook case={case} on.choose={choose(value)}/>
}
