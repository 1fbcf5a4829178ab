// What's shown beside the board's questions.
import extra/data_table { Query }
import widgets/relative_time { RelativeTime }
import ../../src/absences
import ../../src/decisions
import ./absence_controls { AbsenceButton, describe_absence }
import ./verdict_badge { VerdictBadge }

// A question leaves the board as soon as it's answered, so this is where staff learn the answer.
pub view LatestDecisions() {
  live latest = Server.decisions.list(Query { page_size: 5 })

  <section class="card stack" id="latest">
    <h2>"Latest decisions"</h2>
    if @latest is some(page) {
      if page.rows.is_empty() { <p class="muted">"Nothing has been decided yet."</p> }
      <ul class="list">
        for decision in page.rows key decision.id {
          <li>
            <div>
              <a href="/questions/{decision.id}">{decision.title}</a>
              <small>
                "{decision.resident} · by {decision.author}, "
                <RelativeTime at={decision.closed} is_past={true}/>
              </small>
            </div>
            <VerdictBadge verdict={decision.verdict}/>
          </li>
        }
      </ul>
    }
  </section>
}

pub view AwayDeputies() {
  live away = Server.absences.list()

  <section class="card stack" id="away">
    <h2>"Unreachable deputies"</h2>
    if @away is some(deputies) {
      if deputies.is_empty() { <p class="muted">"Every deputy can be reached."</p> }
      <ul class="list">
        for deputy in deputies key deputy.person.id {
          <li>
            <div>
              <strong>{deputy.person.name}</strong>
              <small>{describe_absence(deputy.absence)}</small>
              if not deputy.absence.note.is_blank() { <small><q>{deputy.absence.note}</q></small> }
            </div>
            <AbsenceButton person={deputy.person} absence={deputy.absence}/>
          </li>
        }
      </ul>
    }
  </section>
}
