// The parts that forms share.
import icons { Icon }

// An input and its label. If what's typed is refused, Stet puts the reason after the label, inside
// the div.
pub view Field(label: Str, hint: Str = "", ...input) {
  <div>
    <label>{label} <input .../></label>
    if not hint.is_empty() { <small class="muted">{hint}</small> }
  </div>
}

// The buttons at the foot of a form in a dialog.
pub view FormButtons(submit: Str, on.cancel) {
  <footer>
    <button class="primary">{submit}</button>
    <button type="button" on.click={on.cancel()}>"Cancel"</button>
  </footer>
}

// Yes or no, in a field called "choice".
pub view ChoiceTiles(label: Str) {
  <fieldset class="tiles" name="choice" aria-label={label}>
    <label>
      <input type="radio" name="choice" value="yes" required/><Icon name={icons.thumbs_up}/>"Yes"
    </label>
    <label>
      <input type="radio" name="choice" value="no" required/><Icon name={icons.thumbs_down}/>"No"
    </label>
  </fieldset>
}
