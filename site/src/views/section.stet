// A stretch in cross-section. It shows only what has been observed there.
import ../key/questions { Question }
import ../rules/notes { Notes }
import ../rules/thresholds { Thresholds }
import ../rules/units { metric }
import ../state
import ../wording { reading_text }
import ./marks

// A taller row is drawn larger, within what the picture has room for.
fn size_of(notes: Notes) -> F64 {
  some(:measured(_, height)) = notes.reading(:height) else return 1.0
  meters = F64(height) / F64(metric(:length, 1))
  (0.5 + meters / 4.0).clamp(0.65, 1.2)
}

// A ring marks where to look for the question that's being asked.
pub view Section(notes: Notes, thresholds: Thresholds, asked: Question? = none) {
  <svg
    class="section"
    viewBox="-135 -124 270 134"
    preserveAspectRatio="xMidYMax meet"
    aria-hidden="true"
  >
    <path class="pad" d="M-132 2H132"/>
    <g class="heap" transform="scale({size_of(notes).to_fixed(2)})">
      <path class="mound" d={marks.mound} data-band={notes.sign(:edge, thresholds)}/>
      <path class="core" d={marks.core} data-band={notes.sign(:core, thresholds)}/>
      <path class="specks" d={marks.specks}/>
      for sign in notes.signs(thresholds) {
        if marks.mark(sign) is some(shape) { <path class="mark" d={shape} data-sign={sign}/> }
      }
      if notes.reading(:core) is some(reading) {
        <text class="core-figure" y="-21">{reading_text(reading, state.units)}</text>
      }
      if notes.reading(:edge) is some(reading) {
        <text class="edge-figure" y="-57">{reading_text(reading, state.units)}</text>
      }
      if asked is some(question) and marks.spot(question) is some((x, y)) {
        <circle class="spot" cx={x} cy={y} r="7"/>
      }
    </g>
  </svg>
}
