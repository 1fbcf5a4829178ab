// One resident's screen, for staff and for the resident.
import ../../src/account
import ../../src/contacts
import ../../src/notes { ListedNote }
import ../../src/orders
import ../../src/people
import ../../src/questions { Summary }
import ../../src/residents
import ./capacity_dialog { CapacityDialog }
import ./contact_list { ContactList }
import ./history_list { HistoryList }
import ./layout { Shell }
import ./note_list { note_on_order }
import ./question_list { QuestionList }
import ./resident_menu { ResidentMenu }
import ./subject_card { SubjectCard }

view ResidentScreen(id: Text) at "/residents/{id}" in Shell {
  live me = await Server.account.me()
  live resident = await Server.residents.one(id)
  live trusted = await Server.contacts.list(id)
  live changeable = await Server.orders.changeable(id)
  live all_open = await Server.questions.open()
  live open = @all_open.filter(question => question.resident.id == id)
  live spoken = await Server.notes.waiting()
  var is_assessing = false

  <title>{@resident.name}</title>
  <header>
    <hgroup>
      <h1>{@resident.name}</h1>
      <p>
        if @resident.has_moved_out { "Moved out" } else { "Room {@resident.room}" }
      </p>
    </hgroup>
    if @me.is_staff {
      <button on.click={@is_assessing = true}>"Record ability to decide"</button>
      if not @resident.has_moved_out {
        <a class="button primary" href="/ask?resident={id}">"Ask a question"</a>
      }
      <ResidentMenu resident={@resident}/>
    }
  </header>
  if @is_assessing {
    <CapacityDialog resident={@resident} on.close={@is_assessing = false}/>
  }
  <div class="subject-cards">
    for chain in @resident.chains key chain.subject {
      <SubjectCard
        chain={chain}
        trusted={@trusted}
        note={note_on_order(chain, @spoken)}
        may_reorder={@changeable.has(chain.subject)}
        may_write_down={@me.is_staff and chain.is_able and not @resident.has_moved_out}
      />
    }
  </div>
  if not @open.is_empty() {
    <section id="open">
      <h2>"Open questions"</h2>
      if @me.is_staff {
        <FlaggedQuestions questions={@open} notes={@spoken}/>
      } else {
        <QuestionList questions={@open} notes={@spoken}/>
      }
    </section>
  }
  <div class="columns">
    <ContactList resident_id={id} trusted={@trusted} may_change={@me.is_staff}/>
    <HistoryList resident_id={id}/>
  </div>
}

// Only staff may ask who can't sign in.
view FlaggedQuestions(questions: [Summary], notes: [ListedNote]) {
  live accounts = Server.people.shut_out()

  <QuestionList questions={questions} notes={notes} shut_out={@accounts else []}/>
}
