// A remark's tick or cross, wherever the remark is shown.
import icons { Icon }
import ../rules/board { Verdict }

table verdict_label(verdict: Verdict) -> Str {
  :open   => "Still open"
  :kept   => "Fits your bars"
  :broken => "Contradicts your bars"
}

pub view VerdictMark(verdict: Verdict) {
  <span class="verdict" data-verdict={verdict.name} role="img" aria-label={verdict_label(verdict)}>
    match verdict {
      :open => <Icon name={icons.dot}/>
      :kept => <Icon name={icons.check}/>
      :broken => <Icon name={icons.x}/>
    }
  </span>
}
