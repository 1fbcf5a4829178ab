// The staff's form for posting a question, which shows whom it will go to.
import router
import widgets/toasts
import ../../share/subject { Subject }
import ../../src/questions
import ../../src/residents
import ./chain_view { ChainView }
import ./form_parts { Field }
import ./layout { Shell }
import ./subjects { SubjectIcon }

view AskScreen(edit resident: Text = "") at "/ask" in Shell {
  live everyone = await Server.residents.list()

  // The subject decides who is asked, so none is chosen to begin with.
  var subject: Subject? = none
  live chosen = @everyone.first_where(it => it.id == @resident)
  live chain = @chosen?.chains.first_where(it => it.subject == @subject)

  <title>"Ask a question"</title>
  <h1>"Ask a question"</h1>
  <div class="with-aside">
    // allow(unchecked-edit): This form only adds, and shows nothing that it replaces.
    <form
      class="card"
      on.submit={
        _ = await Server.questions.post(@resident, form)
        toasts.show("The question has been posted.", kind: :success)
        router.push("/")
      }
    >
      <label>
        "Resident"
        <select value={edit @resident} required>
          <option value="">"Choose a resident"</option>
          for it in @everyone if not it.has_moved_out {
            <option value={it.id}>"{it.name}, room {it.room}"</option>
          }
        </select>
      </label>
      if @everyone.is_empty() {
        <p>"There are no residents yet. " <a href="/residents">"Add the first."</a></p>
      }
      <fieldset class="tiles" name="subject">
        <legend>"Subject"</legend>
        for choice in Subject.all key choice {
          <label>
            <input
              type="radio"
              name="subject"
              value={choice.name}
              required
              on.change={@subject = choice}
            />
            <SubjectIcon subject={choice}/>
            {choice.label}
          </label>
        }
      </fieldset>
      <Field
        label="Question"
        hint="Ask something that can be answered yes or no."
        name="title"
        required
        autocomplete="off"
      />
      <label>"Details (optional)" <textarea name="details" rows="3"></textarea></label>
      <div class="pair">
        <Field
          label="Cost in pounds (optional)"
          name="cost"
          inputmode="decimal"
          autocomplete="off"
        />
        <Field label="Needed by (optional)" name="needed_by" type="datetime-local"/>
      </div>
      <footer><button class="primary">"Post question"</button></footer>
    </form>
    <aside class="card stack">
      if @chain is some(chain) {
        <h2>
          if chain.speaker() is some(speaker) {
            "This will go to {speaker.name}"
          } else {
            "This will have to wait"
          }
        </h2>
        <ChainView chain={chain}/>
      } else {
        <h2>"Who will be asked"</h2>
        <p class="muted">"Choose a resident and a subject to see who may answer."</p>
      }
    </aside>
  </div>
}
