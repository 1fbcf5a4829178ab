// Where a resident or a deputy stands: who answers on each subject that they have a part in.
import ../../share/authority { Absence, Chain, Person }
import ../../share/receipt_words { ordinal }
import ../../src/account { Me }
import ./absence_controls { AbsenceButton, describe_absence }
import ./order_words { deputy_names, in_order }
import ./subjects { SubjectIcon }

pub view Standing(me: Me, chains: [Chain], absence: Absence?) {
  <section id="standing">
    if me.is_resident {
      <header>
        <h2>"Who answers for you"</h2>
        <a class="button" href="/residents/{me.id}">"See or choose your deputies"</a>
      </header>
    } else {
      <h2>"Where you're a deputy"</h2>
      if absence is not none or not chains.is_empty() {
        <Availability me={me} absence={absence} has_orders={not chains.is_empty()}/>
      }
      if chains.is_empty() {
        <p class="empty">"You aren't a deputy for anyone who lives here."</p>
      }
    }
    <ul class="subject-cards">
      for chain in chains key (chain.resident.id, chain.subject) { <Place me={me} chain={chain}/> }
    </ul>
  </section>
}

view Availability(me: Me, absence: Absence?, has_orders: Bool) {
  <div class="notice availability" class.attention={absence is not none}>
    <p>
      if absence is some(away) {
        <strong>"{describe_absence(away)}. "</strong>
        if has_orders {
          "Questions are going past you, to the next deputy."
        } else {
          "No question can come to you until you're back."
        }
      } else {
        <strong>"You're available. "</strong>
        "When you go away, say so, and the next deputy will be asked."
      }
    </p>
    <AbsenceButton person={Person { id: me.id, name: me.name }} absence={absence} is_own={true}/>
  </div>
}

view Place(me: Me, chain: Chain) {
  <li class="card titled">
    <SubjectIcon subject={chain.subject}/>
    <div class="two-lines">
      <strong>
        if me.is_resident {
          "{chain.subject.label}"
        } else {
          "{chain.subject.label} for {chain.resident.name}"
        }
      </strong>
      <span class="who-answers">{who_answers(chain, me.id)}</span>
      <small class="muted">{describe_my_part(chain, me.id)}</small>
    </div>
  </li>
}

fn who_answers(chain: Chain, my_id: Str) -> Text {
  speaker = chain.speaker() else return "Nobody can answer just now"
  if speaker.id == my_id { "You answer" } else { "{speaker.name} answers" }
}

fn describe_my_part(chain: Chain, my_id: Str) -> Text {
  if chain.deputies.find_where(deputy => deputy.person.id == my_id) is some(place) {
    return "You're the {ordinal(place + 1)} deputy"
  }

  if chain.deputies.is_empty() { return "You have no deputy for this" }
  "Your deputies: {in_order(deputy_names(chain))}"
}
