// Draws who may answer as a line of people, from the resident down through their deputies.
import icons { Icon }
import locale
import ../../share/authority { Chain, Stamp }

pub view ChainView(chain: Chain) {
  <ol class="chain">
    <li class={if chain.is_able { "speaking" } else { "passed" }}>
      <span class="marker"><Icon name={icons.user}/></span>
      <div>
        <strong>{chain.resident.name}</strong>
        <p>
          if chain.is_able { "Can decide, so answers in person" } else { "Can't decide at present" }
        </p>
        if chain.assessed is some(stamp) { <Recorded stamp={stamp}/> }
      </div>
    </li>
    if chain.speaker() is none {
      <li class="nobody">
        <span class="marker"><Icon name={icons.triangle_alert}/></span>
        <div>
          <strong>"Nobody can answer"</strong>
          <p>"No deputy has been named"</p>
        </div>
      </li>
    }
  </ol>
}

view Recorded(stamp: Stamp) {
  <small>"Recorded by {stamp.by.name}, {locale.date_time(stamp.at)}"</small>
}
