// Draws who may answer as a line of people, from the resident down through their deputies.
import icons { Icon }
import locale
import ../../share/authority { Chain, Deputy, Stamp }
import ./absence_controls { describe_absence }
import ./order_words { describe_naming }

// `is_past` is for a receipt.
pub view ChainView(chain: Chain, is_past: Bool = false) {
  <ol class="chain">
    <li class={if chain.is_able { "speaking" } else { "passed" }}>
      <span class="marker"><Icon name={icons.user}/></span>
      <div>
        <strong>{chain.resident.name}</strong>
        <p>{describe_resident(chain.is_able, is_past)}</p>
        if chain.assessed is some(stamp) { <Recorded stamp={stamp} with_time={is_past}/> }
      </div>
    </li>
    for place, deputy in chain.deputies key deputy.person.id {
      <DeputyStep
        deputy={deputy}
        number={place + 1}
        is_acting={chain.acting_place() == place}
        is_past={is_past}
      />
    }
    if chain.speaker() is none {
      <li class="nobody">
        <span class="marker"><Icon name={icons.triangle_alert}/></span>
        <div>
          <strong>"Nobody can answer"</strong>
          <p>
            if chain.deputies.is_empty() {
              "No deputy has been named"
            } else {
              "No deputy can be reached"
            }
          </p>
        </div>
      </li>
    }
  </ol>
  if chain.named is some(named) { <small class="naming">{describe_naming(named)}</small> }
}

view DeputyStep(deputy: Deputy, number: Int, is_acting: Bool, is_past: Bool) {
  <li class.speaking={is_acting} class.passed={deputy.absence is not none}>
    <span class="marker">"{number}"</span>
    <div>
      <strong>{deputy.person.name}</strong>
      <span class="muted">" · {deputy.relationship}"</span>
      if deputy.absence is some(absence) {
        <p>
          {describe_absence(absence)}
          if not absence.note.is_blank() { ": {absence.note}" }
        </p>
        <Recorded stamp={absence.recorded} with_time={is_past}/>
      } else {
        <p>{describe_deputy(is_acting, is_past)}</p>
      }
    </div>
  </li>
}

table describe_resident(is_able: Bool, is_past: Bool) -> Str {
  true  | false => "Can decide, so nobody else may"
  true  | true  => "Could decide, and answered"
  false | false => "Can't decide at present"
  false | true  => "Couldn't decide"
}

table describe_deputy(is_acting: Bool, is_past: Bool) -> Str {
  true  | false => "Answers now"
  true  | true  => "Answered"
  false | _     => "Standing by"
}

view Recorded(stamp: Stamp, with_time: Bool) {
  live when = if with_time { locale.date_time(stamp.at) } else { locale.moment_date(stamp.at) }

  <small>"Recorded by {stamp.by.name}, {@when}"</small>
}
