// Everything about the row that's been picked.
import ../key/questions { Question }
import ../rules/yard { Case, Windrow }
import ../state
import ./keying { Keying }
import ./suspects { Suspects }

pub view Bench(windrow: Windrow) {
  live case = windrow.open_cases(state.thresholds)[0]

  // Each case starts afresh, so nothing that was half entered crosses a turn.
  <OpenCase key={@case.place} case={@case}/>
}

view OpenCase(case: Case) {
  var chosen: Question? = none

  <div class="halves">
    <Keying case={case} chosen={edit @chosen}/>
    <Suspects case={case}/>
  </div>
}
