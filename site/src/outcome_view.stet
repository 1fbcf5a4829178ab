// What came of a question, and the receipt that says why its answer counts.
import icons { Icon }
import locale
import ../../share/receipt_words
import ../../src/question_rows { Answer, Outcome }
import ./chain_view { ChainView }
import ./order_words { describe_vouching }

pub view OutcomeView(outcome: Outcome) {
  match outcome {
    :answered(answer) => {
      <div class="notice outcome said-{answer.choice.name}" role="status">
        <h2>
          <Icon name={if answer.choice is :yes { icons.thumbs_up } else { icons.thumbs_down }}/>
          "{answer.given.by.name} said {answer.choice.name}"
        </h2>
        if not answer.comment.is_blank() { <q class="as-typed">{answer.comment}</q> }
        <small>{locale.date_time(answer.given.at)}</small>
      </div>
    }
    :withdrawn(withdrawal) => {
      <div class="notice outcome" role="status">
        <h2>"Withdrawn by {withdrawal.recorded.by.name}"</h2>
        <q class="as-typed">{withdrawal.reason}</q>
        <small>{locale.date_time(withdrawal.recorded.at)}</small>
      </div>
    }
  }
}

pub view Receipt(answer: Answer) {
  <aside class="card stack receipt">
    <h2><Icon name={icons.receipt_text}/>"Receipt"</h2>
    <p class="why">{receipt_words.explain(answer.receipt)}</p>
    if answer.spoken is some(spoken) {
      <p class="why">"{answer.given.by.name} spoke this answer. {describe_vouching(spoken)}"</p>
    }
    <ChainView chain={answer.receipt} is_past={true}/>
    <footer>
      <small class="muted">"As things stood on {locale.date_time(answer.given.at)}."</small>
      <button class="small" on.click={Window.print()}><Icon name={icons.printer}/>"Print"</button>
    </footer>
  </aside>
}
