// The controls that answer one question.
import ../key/questions { Question }
import ../key/signs { signs_of }
import ../rules/cases { Case }
import ../rules/notes { Reading }
import ../rules/thresholds { Gauge }
import ../rules/units { symbol }
import ../state
import ../wording { expected_number, limit_text }

pub view Choices(case: Case, question: Question, on.answer: Reading) {
  <div class="choices">
    for sign in signs_of(question) {
      <button
        class="plain choice"
        aria-label={sign.label}
        aria-description={sign.detail}
        aria-pressed={case.notes.reading(question) == Reading.seen(sign)}
        on.click={on.answer(:seen(sign))}
      >
        <strong>{sign.label}</strong>
        <small>{sign.detail}</small>
      </button>
    }
  </div>
}

pub view Measurement(case: Case, gauge: Gauge, on.answer: Reading) {
  var typed = ""
  var was_refused = false

  live amount = gauge.read(@typed, state.units)
  live band = @amount.map(valid => case.thresholds.band(gauge, valid))

  fn submit() {
    @was_refused = @amount is none
    if @amount is some(amount) { on.answer(:measured(gauge, amount)) }
  }

  <form class="measurement" on.submit={submit()}>
    <div class="row">
      <span class="input">
        <input
          id="reading"
          aria-label="Reading"
          inputmode="decimal"
          autocomplete="off"
          aria-invalid={@was_refused and @amount is none}
          value={edit @typed}
        />
        <span>{symbol(gauge.quantity, state.units)}</span>
      </span>
      <button class="primary">"Record"</button>
    </div>
    if @was_refused and @amount is none {
      <p class="danger" role="alert">{expected_number(gauge, state.units)}</p>
    }
    <ol class="bands" aria-label="The yard's bands">
      <li aria-current={@band == gauge.lowest_band}>
        <strong>{gauge.lowest_band.label}</strong>
        <small>"under {limit_text(case, gauge.limits()[0], state.units)}"</small>
      </li>
      for limit in gauge.limits() {
        <li aria-current={@band == limit.band}>
          <strong>{limit.band.label}</strong>
          <small>"from {limit_text(case, limit, state.units)}"</small>
        </li>
      }
    </ol>
  </form>
}
