// A row's ended rounds, and the jars that were filled in them.
import locale
import widgets/dialog
import ../key/questions { Question }
import ../rules/cases { Case, ended_rounds }
import ../rules/diagnosis { verdict }
import ../rules/notes { Entry }
import ../rules/yard { Windrow }
import ../state
import ../wording { clue_text, headline, span_text }
import ./answer { Choices }
import ./finding { EndedFinding }
import ./section { Section }
import ./turning { UndoButton }

// These sit above the key, so that an old jar isn't mistaken for one of this round's.
pub view OldJars(windrow: Windrow) {
  for round, cases in ended_rounds(windrow) key round {
    for case in cases key case.place.span.from {
      for question in case.notes.unread_jars() {
        <OldJar case={case} question={question} turned_at={windrow.row.turns[round].at}/>
      }
    }
  }
}

view OldJar(case: Case, question: Question, turned_at: Moment) {
  var is_reading = false

  <div class="plate old-jar">
    <p>
      <strong>"{question.title} to read."</strong>
      " The sample is from {span_text(case.place.span, state.units)}, before the turn of {locale.date_time(turned_at)}."
    </p>
    <button class="small" on.click={@is_reading = true}>"Read it"</button>
  </div>
  if @is_reading {
    <JarDialog case={case} question={question} on.close={@is_reading = false}/>
  }
}

view JarDialog(case: Case, question: Question, on.close) {
  fn enter(entry: Entry) {
    state.enter(case, entry)
    on.close()
  }

  <dialog.Dialog class="roomy" aria-label={question.title} on.close={on.close()}>
    <header class="dialog-head">
      <h2>{question.prompt}</h2>
      <button class="small" on.click={on.close()}>"Close"</button>
    </header>
    <p>
      "The result is filed with what you observed before that turn, and has no say in today's suspects."
    </p>
    <Choices case={case} question={question} on.answer={enter(:answer(value))}/>
    <footer>
      if case.notes.answers.has(question) {
        <button class="ghost danger" on.click={enter(:withdraw(question))}>
          "Withdraw the result"
        </button>
      } else {
        <button class="ghost danger" on.click={enter(:empty_jar(question))}>
          "The sample is lost"
        </button>
      }
    </footer>
  </dialog.Dialog>
}

pub view History(windrow: Windrow) {
  <section class="plate history" aria-label="Earlier turns">
    <header>
      <h2>"Earlier turns"</h2>
      if windrow.row.can_undo_turn() { <UndoButton windrow={windrow}/> }
    </header>
    if windrow.row.turns.is_empty() {
      <p class="muted">
        "None is recorded. Each turn files what you've observed here, apart from what comes after."
      </p>
    }
    for round, cases in reverse ended_rounds(windrow) key round {
      <EndedRound
        windrow={windrow}
        cases={cases}
        number={round + 1}
        turned_at={windrow.row.turns[round].at}
      />
    }
  </section>
}

view EndedRound(windrow: Windrow, cases: List<Case>, number: Int, turned_at: Moment) {
  var shows_finding = false

  <header>
    <h3 class="caption">"Before turn {number}, on {locale.date_time(turned_at)}"</h3>
    <button
      class="ghost small"
      aria-label="Finding before turn {number}"
      on.click={@shows_finding = true}
    >
      "Its finding"
    </button>
  </header>
  <ul class="lines">
    for case in cases key case.place.span.from { <Filed case={case}/> }
  </ul>
  if @shows_finding {
    <EndedFinding
      windrow={windrow}
      cases={cases}
      turned_at={turned_at}
      on.close={@shows_finding = false}
    />
  }
}

view Filed(case: Case) {
  <li>
    <span class="thumbnail"><Section notes={case.notes} thresholds={case.thresholds}/></span>
    <div class="filed">
      <strong>
        "{span_text(case.place.span, state.units)} · "
        if case.signs().is_empty() {
          "Nothing was observed"
        } else {
          {headline(verdict(case.signs()))}
        }
      </strong>
      <small class="muted">
        {case.signs().map(sign => clue_text(case, sign, state.units)).join(" · ")}
      </small>
    </div>
    for question in case.notes.jars.keys().filter(filled => case.notes.answers.has(filled)) {
      <Reread case={case} question={question}/>
    }
  </li>
}

view Reread(case: Case, question: Question) {
  var is_reading = false

  <button class="ghost small" on.click={@is_reading = true}>
    "Reread {question.title.lower_ascii()}"
  </button>
  if @is_reading {
    <JarDialog case={case} question={question} on.close={@is_reading = false}/>
  }
}
