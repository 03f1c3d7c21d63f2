// The rules that span several functions, each proved for all notes and thresholds. There's a part
// for each subject. A rule about one function or type is a claim on it.
import ../key/profiles { fit }
import ../key/questions { Question }
import ../key/remedies { remedy }
import ../key/signs { Sign }
import ../key/suspects { Suspect }
import ./asking { barred_questions, offers, question_to_ask }
import ./cases { Case, ended_rounds, open_cases }
import ./caution { is_ready_to_turn }
import ./diagnosis {
  brightness, leads, objections, points, ranking, shows_fire, stands, treatable, verdict,
}
import ./inquiry { a_telling_clue_was_foreseeable, clues_at_risk, telling_clues }
import ./lamps { Lamp, lamp_for }
import ./notes { Notes, Reading }
import ./row { Change, Row, keeps_ended_rounds }
import ./thresholds { Thresholds }
import ./treating { suspects_to_treat }
import ./units { Amount }
import ./warning { a_warning_is_raised_or_carried, is_red, is_red_at_turn, raises_warning }
import ./work_order { Line, is_line_for, work_order }
import ./yard { Windrow }

part promises/answers
part promises/readiness
part promises/red_lamp
part promises/treatments
part promises/orders
part promises/turns
