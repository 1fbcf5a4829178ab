// The earlier answers that are shown beside an open question.
import locale
import ../../src/earlier_answers { EarlierAnswer, Spending }
import ./money { pence_as_pounds, pounds }
import ./verdict_badge { VerdictBadge }

pub view EarlierCard(question_id: Text) {
  live found = Server.earlier_answers.beside(question_id)

  <section class="card stack" id="earlier">
    <h2>"Earlier answers"</h2>
    if @found is some(some(precedents)) {
      if precedents.latest.is_empty() {
        <p class="muted">"No earlier answers"</p>
      } else {
        <ul class="list">
          for answer in precedents.latest { <EarlierRow answer={answer}/> }
        </ul>
      }
      if precedents.spending is some(spending) { <Totals spending={spending}/> }
      if precedents.may_be_partial {
        <small class="muted">"This covers only the answers that you can see."</small>
      }
    } else if @found.failure is not none {
      <p class="muted">"These couldn't be loaded."</p>
    }
  </section>
}

view EarlierRow(answer: EarlierAnswer) {
  <li>
    <div>
      <a href="/questions/{answer.id}">{answer.title}</a>
      <small>
        if answer.cost is some(cost) { "{pounds(cost)} · " }
        "by {answer.given.by.name}, {locale.moment_date(answer.given.at)}"
      </small>
    </div>
    <VerdictBadge verdict={if answer.choice is :yes { :yes } else { :no }}/>
  </li>
}

view Totals(spending: Spending) {
  <div class="totals">
    <p>"Agreed in the last 30 days: " <strong>{pence_as_pounds(spending.agreed)}</strong></p>
    if spending.with_this_one is some(total) {
      <p>"With this one: " <strong>{pence_as_pounds(total)}</strong></p>
    }
  </div>
}
