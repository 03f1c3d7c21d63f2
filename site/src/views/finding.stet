// The sheet that goes to the machine's driver. It covers every stretch of a row, in one round.
import icons { Icon }
import locale
import widgets/dialog
import ../key/suspects { Suspect }
import ../rules/cases { Case, open_cases }
import ../rules/diagnosis { objections, ranking, stands, verdict }
import ../rules/lamps { Lamp, graver, lamp_for }
import ../rules/yard { Windrow }
import ../state
import ../wording {
  caution_text, clue_text, ended_warning, explanation, finding_notice, headline, span_text,
  standing_text,
}
import ./conclusion { Advice }
import ./section { Section }
import ./work_order { WorkOrderBox }

// The finding of the round that's still open.
pub view Finding(windrow: Windrow, cases: List<Case>, on.close) {
  live lamp = lamp_for(cases)

  <Sheet windrow={windrow} on.close={on.close()}>
    <p class="notice">{finding_notice(@lamp, cases)}</p>
    if caution_text(cases, state.units) is some(caution) { <p class="notice">{caution}</p> }
    <WorkOrderBox cases={cases}/>
    for case in cases key case.place.span.from {
      <Chapter case={case} lamp={@lamp} missing_label="Not yet collected"/>
    }
  </Sheet>
}

// An old sheet can reach the driver too, so it heeds the open round's warning as well as its own.
pub view EndedFinding(windrow: Windrow, cases: List<Case>, turned_at: Moment, on.close) {
  live own_lamp = lamp_for(cases)
  live today = open_cases(windrow, state.thresholds)
  live todays_lamp = lamp_for(@today)

  <Sheet windrow={windrow} on.close={on.close()}>
    if @todays_lamp.is_red {
      <p class="notice">{finding_notice(@todays_lamp, @today)}</p>
    }
    <p class="notice">
      "This is the row as it was before the turn of {locale.date_time(turned_at)}."
      if ended_warning(@own_lamp, cases) is some(warning) { " {warning}" }
    </p>
    for case in cases key case.place.span.from {
      <Chapter case={case} lamp={graver(@own_lamp, @todays_lamp)} missing_label="Lost to the turn"/>
    }
  </Sheet>
}

view Sheet(windrow: Windrow, children: view(), on.close) {
  var written_at = Clock.now()

  <dialog.Dialog class="roomy light paper" aria-label="Finding" on.close={on.close()}>
    <header class="dialog-head">
      <h2>"Finding for {windrow.name}"</h2>
      <button class="primary small" on.click={Window.print()}>
        <Icon name={icons.printer}/>"Print"
      </button>
      <button class="small" on.click={on.close()}>"Close"</button>
    </header>
    <p class="dateline">
      if not windrow.contents.is_empty() { "{windrow.contents} · " }
      "Written {locale.date_time(@written_at)}"
    </p>
    children()
    <p class="sign-off"><span>"Foreman"</span><span>"Driver"</span><span>"Done on"</span></p>
  </dialog.Dialog>
}

// `missing_label` heads the useful clues that weren't collected.
view Chapter(case: Case, lamp: Lamp, missing_label: Str) {
  <section class="chapter">
    <div class="summary">
      <div>
        <p class="caption">"Stretch {span_text(case.place.span, state.units)}"</p>
        <h3 class="verdict">{headline(verdict(case.signs()))}</h3>
        <p>{explanation(case, state.units)}</p>
      </div>
      <Section notes={case.notes} thresholds={case.thresholds}/>
    </div>
    <Advice case={case} lamp={lamp}/>
    if not case.signs().is_empty() { <Evidence case={case}/> }
    <Listing
      label="Jars not yet read"
      lines={case.notes.unread_jars().map(question => "{question.title}")}
    />
    <Listing
      label={missing_label}
      lines={case.clues_at_risk().map(question => "{question.title}")}
    />
  </section>
}

view Evidence(case: Case) {
  signs = case.signs()
  dismissed = Suspect.all.filter(suspect => not stands(signs, suspect))

  <Listing label="Observed" lines={signs.map(sign => clue_text(case, sign, state.units))}/>
  <Listing label="When" lines={[period(case)]}/>
  <Listing
    label="Standing"
    lines={ranking(signs)
      .map(suspect => "{suspect.title} ({standing_text(case, suspect, state.units)})")}
  />
  <Listing
    label="Dismissed"
    lines={dismissed.map(
      suspect => "{suspect.title} (by {objections(signs, suspect).map(sign => sign.question.title).join(", ")})"
    )}
  />
}

// The time from the first observation to the last, so that a reader can tell if they're stale.
fn period(case: Case) -> Text {
  (from, to) = case.notes.period() else panic("a stretch with signs has answers")
  (first, last) = (locale.date_time(from), locale.date_time(to))
  if first == last { first } else { "{first} to {last}" }
}

view Listing(label: Str, lines: List<Text>) {
  if lines.is_empty() { return }

  <dl class="listing">
    <dt class="caption">{label}</dt>
    <dd>{lines.join(" · ")}</dd>
  </dl>
}
