// How a closed question's yes, no or withdrawal is shown in a list.
import ../../src/decisions { Verdict }

pub table verdict_label(verdict: Verdict) -> Str {
  :yes       => "Yes"
  :no        => "No"
  :withdrawn => "Withdrawn"
}

pub view VerdictBadge(verdict: Verdict) {
  <span class="badge" class.success={verdict is :yes} class.danger={verdict is :no}>
    {verdict_label(verdict)}
  </span>
}
