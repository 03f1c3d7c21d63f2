// Everything about the row that's been picked.
import icons { Icon }
import ../key/questions { Question }
import ../rules/cases { Case, open_cases }
import ../rules/thresholds { gauge_for }
import ../rules/yard { Windrow }
import ../state
import ./compare { Compare }
import ./finding { Finding }
import ./history { History, OldJars }
import ./keying { Keying }
import ./lamp { LampReadout }
import ./notebook { Notebook }
import ./row_form { RowForm }
import ./stretches { SplitDialog, Stretches }
import ./suspects { Suspects }
import ./turning { TurnButton }

pub view Bench(windrow: Windrow) {
  var is_editing = false
  var is_splitting = false

  live cases = open_cases(windrow, state.thresholds)
  live case = @cases.last_where(case => case.place.span.from <= state.picked_point) else @cases[0]

  <div class="halves">
    <section class="plate row-head" aria-label="This row">
      <header>
        <h2>{windrow.name}</h2>
        <span class="muted about">{windrow.contents}</span>
        <button class="ghost small" on.click={@is_splitting = true}>
          <Icon name={icons.scissors}/>"Split"
        </button>
        <button class="ghost small" on.click={@is_editing = true}>
          <Icon name={icons.pencil}/>"Edit"
        </button>
      </header>
      <Stretches cases={@cases} picked={@case} on.pick={state.pick_at(windrow.id, value)}/>
    </section>
    <section class="plate lamp-head" aria-label="The lamp">
      <LampReadout cases={@cases}/>
      <TurnButton windrow={windrow} cases={@cases}/>
    </section>
  </div>
  <OldJars windrow={windrow}/>

  // Each case starts afresh, so nothing that was half entered crosses a turn.
  <OpenCase key={@case.place} windrow={windrow} case={@case} cases={@cases}/>
  <History windrow={windrow}/>
  if @is_editing {
    <RowForm key={windrow.id} existing={copy windrow} on.close={@is_editing = false}/>
  }
  if @is_splitting {
    <SplitDialog key={@case.place} case={@case} on.close={@is_splitting = false}/>
  }
}

view OpenCase(windrow: Windrow, case: Case, cases: List<Case>) {
  var chosen: Question? = none
  var is_comparing = false
  var shows_finding = false

  action choose(question: Question) {
    restart if running

    (@chosen, @is_comparing) = (question, false)

    // The comparison has to close before anything behind it can take the focus.
    await next_draw()
    Window.scroll_into_view("keying")
    Window.focus(if gauge_for(question) is none { "keying" } else { "reading" })
  }

  <div class="halves">
    <Keying row_name={windrow.name} case={case} cases={cases} chosen={edit @chosen}/>
    <Suspects case={case} cases={cases}>
      <button class="small" on.click={@is_comparing = true}>
        <Icon name={icons.scale}/>"Compare"
      </button>
      <button class="small" on.click={@shows_finding = true}>
        <Icon name={icons.printer}/>"Finding"
      </button>
    </Suspects>
  </div>
  <Notebook case={case} on.choose={choose(value)}/>
  if @shows_finding {
    <Finding windrow={windrow} cases={cases} on.close={@shows_finding = false}/>
  }
  if @is_comparing {
    <Compare case={case} cases={cases} on.choose={choose(value)} on.close={@is_comparing = false}/>
  }
}
