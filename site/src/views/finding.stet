// The sheet that goes to the machine's driver. It covers every stretch of a row, in one round.
import icons { Icon }
import locale
import widgets/dialog
import ../key/suspects { Suspect }
import ../rules/cases { Case, open_cases }
import ../rules/diagnosis { objections, ranking, stands, verdict }
import ../rules/lamps { lamp_for }
import ../rules/warning { awaits_probe, is_red }
import ../rules/yard { Windrow }
import ../state
import ../wording {
  caution_text, clue_text, explanation, finding_notice, headline, span_text, standing_text,
}
import ./conclusion { Advice }
import ./section { Section }
import ./work_order { WorkOrderBox }

// `turned_at` is none for the round that's still open.
pub view Finding(windrow: Windrow, cases: List<Case>, turned_at: Moment? = none, on.close) {
  var written_at = Clock.now()

  // An old sheet can reach the driver too, so it heeds the open round's warning as well as its own.
  live today = open_cases(windrow, state.thresholds)
  live heeded = if turned_at is none { cases } else { cases + @today }

  <dialog.Dialog class="roomy light paper" aria-label="Finding" on.close={on.close()}>
    <header class="dialog-head">
      <h2>"Finding for {windrow.name}"</h2>
      <button class="primary small" on.click={Window.print()}>
        <Icon name={icons.printer}/>"Print"
      </button>
      <button class="small" on.click={on.close()}>"Close"</button>
    </header>
    <p class="dateline">
      if not windrow.contents.is_empty() { "{windrow.contents} · " }
      "Written {locale.date_time(@written_at)}"
    </p>
    if turned_at is none or is_red(@today) {
      <p class="notice">{finding_notice(lamp_for(@today), @today)}</p>
    }
    if turned_at is none and caution_text(cases, state.units) is some(caution) {
      <p class="notice">{caution}</p>
    }
    if turned_at is some(moment) {
      <p class="notice">
        "This is the row as it was before the turn of {locale.date_time(moment)}."
        if lamp_for(cases) == :carried {
          if cases.any(case => awaits_probe(case.notes, case.follows_warning)) {
            " It was still under an earlier warning, so no remedy is given."
          } else {
            " It was turned under a warning, so no remedy is given."
          }
        }
      </p>
    } else {
      <WorkOrderBox cases={cases}/>
    }
    for case in cases key case.place.span.from {
      <Chapter case={case} cases={@heeded} is_open={turned_at is none}/>
    }
    <p class="sign-off"><span>"Foreman"</span><span>"Driver"</span><span>"Done on"</span></p>
  </dialog.Dialog>
}

view Chapter(case: Case, cases: List<Case>, is_open: Bool) {
  <section class="chapter">
    <div class="summary">
      <div>
        <p class="caption">"Stretch {span_text(case.place.span, state.units)}"</p>
        <h3 class="verdict">{headline(verdict(case.signs()))}</h3>
        <p>{explanation(case, state.units)}</p>
      </div>
      <Section notes={case.notes} thresholds={case.thresholds}/>
    </div>
    <Advice case={case} cases={cases}/>
    if not case.signs().is_empty() { <Evidence case={case}/> }
    <Listing
      label="Jars not yet read"
      lines={case.notes.unread_jars().map(question => "{question.title}")}
    />
    <Listing
      label={if is_open { "Not yet collected" } else { "Lost to the turn" }}
      lines={case.clues_at_risk().map(question => "{question.title}")}
    />
  </section>
}

view Evidence(case: Case) {
  signs = case.signs()
  dismissed = Suspect.all.filter(suspect => not stands(signs, suspect))

  <Listing label="Observed" lines={signs.map(sign => clue_text(case, sign, state.units))}/>
  <Listing label="When" lines={[period(case)]}/>
  <Listing
    label="Standing"
    lines={ranking(signs)
      .map(suspect => "{suspect.title} ({standing_text(case, suspect, state.units)})")}
  />
  <Listing
    label="Dismissed"
    lines={dismissed.map(
      suspect => "{suspect.title} (by {objections(signs, suspect).map(sign => sign.question.title).join(", ")})"
    )}
  />
}

// The time from the first observation to the last, so that a reader can tell if they're stale.
fn period(case: Case) -> Text {
  (from, to) = case.notes.period() else panic("a stretch with signs has answers")
  (first, last) = (locale.date_time(from), locale.date_time(to))
  if first == last { first } else { "{first} to {last}" }
}

view Listing(label: Str, lines: List<Text>) {
  if lines.is_empty() { return }

  <dl class="listing">
    <dt class="caption">{label}</dt>
    <dd>{lines.join(" · ")}</dd>
  </dl>
}
