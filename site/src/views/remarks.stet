// How a remark looks, wherever it's shown.
import icons { Icon }
import ../game
import ../guiding
import ../rules/board { Verdict }
import ../rules/remark { Remark }
import ../story/wording

var shows_meanings = false

pub view MeaningsSwitch() {
  <label>
    <input type="checkbox" role="switch" checked={edit @shows_meanings}/>"Exact meanings"
  </label>
}

// A remark in a list, with its tick or cross and its exact meaning. It's highlighted while a hint
// or a nudge quotes it. `index` is its position in the puzzle's remarks.
pub view RemarkItem(remark: Remark, index: Size, names_speaker: Bool = false) {
  live verdict = game.written.board.verdict(remark)
  live is_quoted = guiding.offered is some(guidance) and guidance.quotes(index)

  <li class="remark {@verdict.name}" class.quoted={@is_quoted}>
    <VerdictMark verdict={@verdict}/>
    if names_speaker {
      <p><SpeakerAndQuote remark={remark}/></p>
    } else {
      <span class="quote">{wording.quote(game.current, remark)}</span>
    }
    if @shows_meanings { <small>{wording.meaning(game.current, remark)}</small> }
  </li>
}

pub view SpeakerAndQuote(remark: Remark) {
  <b>"{game.current.cast[remark.speaker].title}: "</b>
  {wording.quote(game.current, remark)}
}

table verdict_label(verdict: Verdict) -> Str {
  :open   => "Still open"
  :kept   => "Fits your bars"
  :broken => "Contradicts your bars"
}

view VerdictMark(verdict: Verdict) {
  <span class="verdict" data-verdict={verdict.name} role="img" aria-label={verdict_label(verdict)}>
    match verdict {
      :open => <Icon name={icons.dot}/>
      :kept => <Icon name={icons.check}/>
      :broken => <Icon name={icons.x}/>
    }
  </span>
}
