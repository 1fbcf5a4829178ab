// Plays random days in a home with two residents, beside a plain model of NOTES.md, and compares
// what each person can see after every step. model.tests looks more closely at stale answers.
import calls { ExportCall, Seen }
import test_tabs { css }
import extra/data_table { Query }
import server/scenarios { Checkpoint, checkpoint, kill, start, wait }
import ../share/subject { Subject }
import ./cast {
  Actor, ask, chain_of, come_back, go_away, new_home, new_resident, set_able, setting_order,
}
import ./main { play }
import ./question_rows { Choice, Cost }
import ./questions
import ./answers
import ./decisions
import ./earlier_answers
import ./notes
import ./orders
import ./reading { mails }
import ./residents
import ./rows { DeputyIds }

type Who = edith | arthur | sarah | tom | june

const deputies: List<Who> = [:sarah, :tom, :june]

// One resident and one subject.
table Topic      | resident: Who | subject: Subject {
  edith_outings  | :edith        | :outings
  edith_spending | :edith        | :spending
  arthur_outings | :arthur       | :outings
}

// A number picks one of the deputies, or one of the questions.
type Step =
  | reassess(Topic)
  | move_to_front(Topic, u8)
  | take_off(Topic, u8)
  | go_or_return(u8)
  | pop_out(u8)
  | time_passes
  | post(Topic)
  | answer(u8, Choice)
  | withdraw(u8)
  | move_out_or_in(Topic)
  | restart

// Priya writes each note, and Ann is its witness. A number picks one of the latest notes too.
type NoteStep =
  | write_answer(u8, Choice)
  | write_order(Topic, u8)
  | confirm(u8)
  | reject_or_cancel(u8, is_rejected: Bool)
  | thirteen_hours_pass

type Said = answer(place: Int, Choice) | order(List<Who>)

data Noted { id: Text, topic: Topic, said: Said, hours_old: Int = 0, is_waiting: Bool = true }

type Ending = answered(Who, Choice) | withdrawn

data Asked {
  id: Text,
  topic: Topic,
  pence: Int?,
  holders: List<Who?> = [],
  reached: List<Who> = [],
  ending: Ending? = none,
}

data Model {
  unable: List<Topic> = [],
  orders: List<List<Who>> = [[:sarah, :tom, :june], [:tom, :sarah], []],  // by topic
  is_own_order: List<Bool> = [true, true, true],                          // by topic
  away: List<Who> = [],
  back_soon: List<Who> = [],  // Those whose absences will run out, in the order that they will.
  told_away: List<Who> = [],  // A deputy is here once for each absence that staff recorded.
  moved_out: List<Who> = [],
  reminded: List<Who> = [],  // A resident is here once for each mail about their deputies.
  asked: List<Asked> = [],
  answered: List<Int> = [],  // Places in `asked`, in the order that they were answered.
  noted: List<Noted> = [],
  confirmed: List<Who> = [],  // A resident is here once for each note of theirs that counted.
}

// Everyone whom a question goes past, and then whoever may answer it, or none for nobody.
fn Model.route(self, topic: Topic) -> (List<Who>, Who?) {
  if not @unable.has(topic) { return ([], topic.resident) }
  var path = List<Who>()
  for who in @orders[Int(topic)] {
    path.push(who)
    if not @away.has(who) { return (path, who) }
  }

  (path, none)
}

fn Model.move_questions(edit self) {
  for i in 0..@asked.size {
    (path, speaker) = @route(@asked[i].topic)
    edit question = @asked[i]
    if question.ending is not none { continue }
    if question.holders.is_empty() or question.holders[question.holders.size - 1] != speaker {
      question.holders.push(speaker)
    }

    question.reached.extend(path)
  }
}

fn Model.may_speak(self, topic: Topic) -> Bool {
  not @unable.has(topic) and not @moved_out.has(topic.resident)
}

fn Model.lapse_notes(edit self) {
  for i, note in copy @noted {
    is_closed = note.said is :answer(place, _) and @asked[place].ending is not none
    if is_closed or note.hours_old >= 24 or not @may_speak(note.topic) {
      @noted[i].is_waiting = false
    }
  }
}

fn Model.change_order(edit self, topic: Topic, order: List<Who>, is_own: Bool) {
  @orders[Int(topic)] = order
  @is_own_order[Int(topic)] = is_own
  for edit note in @noted {
    if note.topic == topic and note.said is :order(_) { note.is_waiting = false }
  }
}

fn Model.record_answer(edit self, place: Int, who: Who, choice: Choice) {
  @asked[place].ending = :answered(who, choice)
  @answered.push(place)
}

fn Model.bring_back(edit self, who: Who) {
  @away.retain(it => it != who)
  @back_soon.retain(it => it != who)
  @move_questions()
}

fn Model.may_see(self, who: Who, question: Asked) -> Bool {
  resident = question.topic.resident
  if who == resident { return true }
  if question.ending is some(:answered(author, _)) and author == who { return true }
  is_hers = match question.ending {
    none => not @unable.has(question.topic)
    some(:answered(author, _)) => author == resident
    some(:withdrawn) => question.holders[question.holders.size - 1] == resident
  }

  if is_hers or @moved_out.has(resident) { return false }
  @orders[Int(question.topic)].has(who) and question.reached.has(who)
}

data Run {
  priya: Actor,
  ann: Actor,
  actors: List<Actor>,
  began: Checkpoint,
  model: Model = Model {},
  steps: Int = 0,
}

fn Run.actor(self, who: Who) -> Actor { copy @actors[Int(who)] }

fn Run.who_is(self, id: Text?) -> Who? { Who.all.first_where(who => @actor(who).id == id) }

fn deputy(pick: u8) -> Who { deputies[pick % 3] }

fn Run.take_step(edit self, step: Step) {
  @steps += 1
  match step {
    :reassess(topic) => {
      is_able = @model.unable.has(topic)
      if is_able { @model.unable.retain(it => it != topic) } else { @model.unable.push(topic) }
      if is_able and not @model.is_own_order[Int(topic)] { @model.reminded.push(topic.resident) }
      set_able(@priya, @actor(topic.resident), topic.subject, is_able)
      wait(1s)  // A mail may be sent twice if a restart interrupts it.
    }
    :move_to_front(topic, pick) => @reorder(topic, [deputy(pick)], deputy(pick))
    :take_off(topic, pick) => @reorder(topic, [], deputy(pick))
    :go_or_return(pick) | :pop_out(pick) if @model.away.has(deputy(pick)) => {
      @model.bring_back(deputy(pick))
      come_back(@actor(deputy(pick)))
    }
    :go_or_return(pick) => @mark_away(deputy(pick), none)
    :pop_out(pick) => {
      @model.back_soon.push(deputy(pick))
      @mark_away(deputy(pick), Clock.now() + 10m + 10s * @steps)
    }
    :time_passes => {
      wait(20m)
      for who in copy @model.back_soon { @model.bring_back(who) }
    }
    :post(topic) => {
      if @model.moved_out.has(topic.resident) { @move_out_or_in(topic.resident) }

      // No two sets of costs have the same total.
      place = @model.asked.size
      pence: Int? = if place % 5 == 4 { none } else { 1 << place }
      cost = pence.map(it => Cost.units(it))
      id = ask(@priya, @actor(topic.resident), topic.subject, cost: cost)
      @model.asked.push(Asked { id, topic, pence })
    }
    :answer(pick, choice) => @answer(Int(pick) % @model.asked.size, choice)
    :withdraw(pick) => @withdraw(Int(pick) % @model.asked.size)
    :move_out_or_in(topic) => @move_out_or_in(topic.resident)
    :restart => {
      kill()
      start([])
    }
  }

  @model.move_questions()
  @model.lapse_notes()
}

fn Run.mark_away(edit self, who: Who, until: Moment?) {
  @model.away.push(who)
  @model.told_away.push(who)
  go_away(@priya, @actor(who), until: until)
  wait(1s)  // for the mail, as above
}

fn Run.take_note_step(edit self, step: NoteStep) {
  match step {
    :write_answer(pick, choice) => @write_answer(Int(pick) % @model.asked.size, choice)
    :write_order(topic, pick) => @write_order(topic, deputy(pick))
    :confirm(pick) => if @latest_note(pick) is some(place) { @confirm(place) }
    :reject_or_cancel(pick, is_rejected) => {
      place = @latest_note(pick) else return
      edit note = @model.noted[place]
      call = if is_rejected { Server.notes.reject(note.id) } else { Server.notes.cancel(note.id) }
      expect (@ann.post_call(call).status() == 200) == note.is_waiting
      note.is_waiting = false
    }
    :thirteen_hours_pass => {
      wait(13h)
      for edit note in @model.noted { note.hours_old += 13 }
      for who in copy @model.back_soon { @model.bring_back(who) }
    }
  }

  @model.lapse_notes()
}

fn Run.latest_note(self, pick: u8) -> Int? {
  count = @model.noted.size
  if count == 0 { none } else { count - 1 - Int(pick) % min(count, 3) }
}

fn Run.write_answer(edit self, place: Int, choice: Choice) {
  question = copy @model.asked[place]
  has_note =
    @model.noted.any(it => it.is_waiting and it.said is :answer(other, _) and other == place)
  call = Server.notes.write_answer(question.id, question.holders.size, choice, "Well", @ann.id)
  @write(call, question.topic, :answer(place, choice), question.ending is none and not has_note)
}

fn Run.write_order(edit self, topic: Topic, first: Who) {
  (resident, current) = (@actor(topic.resident), copy @model.orders[Int(topic)])
  order: List<Who> = [first] + current.filter(it => it != first)
  has_note = @model.noted.any(it => it.is_waiting and it.said is :order(_) and it.topic == topic)
  is_repeat = order == current and @model.is_own_order[Int(topic)]
  seen = Seen.of(chain_of(@priya, resident, topic.subject).named)
  ids = DeputyIds.of(order.map(who => @actor(who).id)) else panic("repeated")
  call = Server.notes.write_order(resident.id, topic.subject, seen, ids, @ann.id)
  @write(call, topic, :order(order), not has_note and not is_repeat)
}

fn Run.write(edit self, call: ExportCall<Text>, topic: Topic, said: Said, is_wanted: Bool) {
  if is_wanted and @model.may_speak(topic) {
    @model.noted.push(Noted { id: @priya.send(call), topic, said })
  } else {
    expect @priya.send(call) fails e and e.kind is :invalid | :forbidden
  }
}

// The writer and the resident try first.
fn Run.confirm(edit self, place: Int) {
  note = copy @model.noted[place]
  (resident, call) = (note.topic.resident, Server.notes.confirm(note.id))
  expect @priya.post_call(call).status() != 200
  expect @actor(resident).post_call(call).status() == 403
  expect @ann.post_call(call).status() == if note.is_waiting { 200 } else { 404 }
  if not note.is_waiting { return }

  match note.said {
    :answer(asked, choice) => @model.record_answer(asked, resident, choice)
    :order(order) => @model.change_order(note.topic, order, true)
  }

  @model.confirmed.push(resident)
  wait(1s)  // for the mail, as above
}

fn Run.withdraw(edit self, place: Int) {
  edit question = @model.asked[place]
  reply = @priya.post_call(Server.questions.withdraw(question.id, "Rain"))
  expect (reply.status() == 200) == (question.ending is none)
  if question.ending is none { question.ending = :withdrawn }
}

fn Run.move_out_or_in(edit self, resident: Who) {
  is_leaving = not @model.moved_out.has(resident)
  for place, question in copy @model.asked {
    if question.topic.resident == resident and question.ending is none { @withdraw(place) }
  }

  @priya.send(Server.residents.set_moved_out(@actor(resident).id, is_leaving))
  @model.moved_out.retain(it => it != resident)
  if is_leaving { @model.moved_out.push(resident) }
}

fn Run.reorder(edit self, topic: Topic, front: List<Who>, moved: Who) {
  order = front + @model.orders[Int(topic)].filter(it => it != moved)
  resident = @actor(topic.resident)
  (is_unable, is_same) = (@model.unable.has(topic), order == @model.orders[Int(topic)])
  author = if is_unable { copy @ann } else { copy resident }
  reply = author.post_call(
    setting_order(author, resident, topic.subject, order.map(who => @actor(who).id), "A letter")
  )
  is_needless = is_same and is_unable and @model.is_own_order[Int(topic)]
  expect reply.status() == if is_needless { 400 } else { 200 }
  if not is_same or not (is_unable or @model.is_own_order[Int(topic)]) {
    @model.change_order(topic, order, not is_unable)
  }
}

// Everyone tries to answer, each knowing the current turn.
fn Run.answer(edit self, place: Int, choice: Choice) {
  question = copy @model.asked[place]
  call = Server.answers.give(question.id, question.holders.size, choice, "")
  expect @ann.post_call(call).status() != 200
  for who in Who.all {
    may_answer = @model.asked[place].ending is none and @model.route(question.topic).1 == who
    expect (@actor(who).post_call(call).status() == 200) == may_answer
    if may_answer { @model.record_answer(place, who, choice) }
  }
}

fn Run.compare_lists(self, who: Who) {
  (person, visible) = (@actor(who), @model.asked.filter(it => @model.may_see(who, it)))
  expect person.send(Server.questions.open()).map(it => (it.id, it.is_mine))
    == visible.filter(it => it.ending is none).map(it => (it.id, @model.route(it.topic).1 == who))
  expect person.send(Server.decisions.list(Query { page_size: 50 })).rows.map(it => it.id).sorted()
    == visible.filter(it => it.ending is not none).map(it => it.id)
  expect person.send(Server.notes.waiting()).map(it => it.id)
    == @model.noted.filter(it => it.is_waiting and it.topic.resident == who).map(it => it.id)
}

// A deputy is shown each order that names them, and who answers for it now.
fn Run.compare_orders(self, who: Who) {
  chains = @actor(who).send(Server.orders.mine())
  topics = Topic.all.filter(topic => {
    @model.orders[Int(topic)].has(who) and not @model.moved_out.has(topic.resident)
  })

  expect chains.size == topics.size
  for topic in topics {
    expect chains.any(chain => {
      @who_is(chain.resident.id) == topic.resident
        and chain.subject == topic.subject
        and @who_is(chain.speaker()?.id) == @model.route(topic).1
    })
  }
}

fn Run.compare_mail(self, who: Who) {
  bodies = mails(@began, to: who.name).map(it => it.body)
  expect bodies.count(it => it.contains("you're back")) == @model.told_away.count(it => it == who)
  expect bodies.count(it => it.contains("deputies")) == @model.reminded.count(it => it == who)
  expect bodies.count(it => it.contains("you said")) == @model.confirmed.count(it => it == who)
}

// A resident is shown each order that they could change and didn't choose.
fn Run.compare_notices(self, resident: Who) {
  unchosen = Topic.all.filter(topic => {
    topic.resident == resident
      and not @model.unable.has(topic)
      and not @model.is_own_order[Int(topic)]
  })

  expect @actor(resident).open_tab("/").texts(css(".order-notice h2")).sorted()
    == unchosen.map(topic => "Please check your deputies for {topic.subject.name}").sorted()
}

// No run lasts 30 days, so every yes is recent.
fn Run.compare_earlier_answers(self, who: Who, question: Asked) {
  (person, call) = (@actor(who), Server.earlier_answers.beside(question.id))
  if not @model.may_see(who, question) {
    expect person.send(call) fails e and e.kind is :not_found
    return
  }

  found = person.send(call)
  expect (found is none) == (question.ending is not none)
  shown = found else return
  var listed = List<(Text, Ending?)>(), agreed = 0
  for place in reverse @model.answered {
    other = @model.asked[place]
    if other.topic != question.topic or not @model.may_see(who, other) { continue }
    if listed.size < 3 { listed.push((other.id, other.ending)) }
    if other.ending is some(:answered(_, :yes)) { agreed += (other.pence else 0) }
  }

  expect listed == shown.latest.map(
    it => (it.id, @who_is(it.given.by.id).map(author => Ending.answered(author, it.choice)))
  )
  expect shown.may_be_partial == deputies.has(who)
  expect shown.spending
    == if question.topic.subject is :spending {
      some(earlier_answers.Spending {
        agreed,
        with_this_one: question.pence.map(it => i128(agreed + it)),
      })
    } else {
      none
    }
}

fn Run.compare_question(self, question: Asked) {
  call = Server.questions.one(question.id)
  for who in Who.all {
    expect @actor(who).post_call(call).status()
      == if @model.may_see(who, question) { 200 } else { 404 }
    @compare_earlier_answers(who, question)
  }

  detail = @priya.send(call)
  expect detail.turns.map(turn => @who_is(turn.holder?.id)) == question.holders
  ending: Ending? = match detail.outcome {
    some(:answered(answer)) =>
      :answered(@who_is(answer.given.by.id) else panic("a stranger"), answer.choice)
    some(:withdrawn(_)) => :withdrawn
    none => none
  }

  expect ending == question.ending
}

// Arthur has the same contacts as Edith. Neither can decide about outings, and each topic has an
// open question.
fn new_run() -> Run {
  home = new_home()
  arthur = new_resident(home.priya, "Arthur")
  home.share_contacts(arthur, ["Sarah", "Tom", "June"])
  actors: List<Actor> = [home.edith, arthur, home.sarah, home.tom, home.june]
  var run = Run { priya: home.priya, ann: home.ann, actors, began: checkpoint() }
  run.reorder(:arthur_outings, [:june, :tom], :june)
  run.take_step(:reassess(:edith_outings))
  run.take_step(:reassess(:arthur_outings))
  for topic in Topic.all { run.take_step(:post(topic)) }
  run
}

fn play_day(steps: [Step]) {
  play(() => {
    var run = new_run()
    for step in steps {
      run.take_step(step)
      for who in Who.all { run.compare_lists(who) }
    }

    run.compare_the_rest()
  })
}

fn Run.compare_the_rest(self) {
  for who in deputies { @compare_orders(who) }
  for resident in [Who.edith, :arthur] { @compare_notices(resident) }
  for question in @model.asked { @compare_question(question) }

  // This comes last, since an absence may run out while it waits.
  for who in Who.all { @compare_mail(who) }
}

// Both residents begin by recovering, and each topic has a note of its question and of its order.
// A manager entered Edith's order for outings.
fn play_days_with_notes(steps: [(Step, NoteStep)]) {
  play(() => {
    var run = new_run()
    run.take_step(:move_to_front(:edith_outings, 2))
    run.take_step(:reassess(:edith_outings))
    run.take_step(:reassess(:arthur_outings))
    for topic in Topic.all {
      run.write_answer(Int(topic), :yes)
      run.write_order(topic, if topic is :edith_outings { :june } else { :sarah })
    }

    for (step, note_step) in steps {
      run.take_step(step)
      run.take_note_step(note_step)
      for who in Who.all { run.compare_lists(who) }
    }

    // Whatever has lapsed stays so, and whatever still waits can count.
    for place in 0..run.model.noted.size {
      run.confirm(place)
      run.model.lapse_notes()
    }

    run.compare_the_rest()
  })
}

test "everyone sees just what the model would show them" (steps: [Step; 20])
    with scenarios, test_tabs {
  set_time_limit(5m)
  play_day(steps)
}

test "so they do when staff write down what residents say" (steps: [(Step, NoteStep); 8])
    with scenarios, test_tabs {
  set_time_limit(5m)
  play_days_with_notes(steps)
}

test "so they do on a day when deputies are passed over, answer, and are taken off"
    with scenarios, test_tabs {
  play_day([
    :pop_out(0),
    :go_or_return(1),
    :pop_out(2),
    :reassess(:edith_spending),
    :restart,
    :time_passes,
    :answer(0, :no),
    :withdraw(2),
    :post(:edith_outings),
    :take_off(:edith_outings, 0),
    :take_off(:edith_outings, 1),
    :move_to_front(:edith_outings, 1),
    :reassess(:edith_spending),
    :answer(1, :yes),
  ])
}

test "so they do on a day when residents recover, answer, and move out and back in"
    with scenarios, test_tabs {
  play_day([
    :post(:edith_outings),
    :go_or_return(0),
    :answer(3, :yes),
    :reassess(:edith_outings),
    :answer(0, :no),
    :reassess(:edith_outings),
    :move_out_or_in(:edith_outings),
    :move_out_or_in(:arthur_outings),
    :restart,
    :move_out_or_in(:edith_outings),
  ])
}

test "so they do on a day when a manager enters orders, and one resident keeps theirs"
    with scenarios, test_tabs {
  play_day([
    :move_to_front(:edith_outings, 2),
    :move_to_front(:arthur_outings, 0),
    :reassess(:edith_outings),
    :reassess(:edith_spending),
    :reassess(:edith_spending),
    :reassess(:arthur_outings),
    :move_to_front(:arthur_outings, 0),
    :reassess(:arthur_outings),
    :reassess(:arthur_outings),
    :reassess(:edith_outings),
    :reassess(:edith_outings),
  ])
}

test "so they do on a day when Edith and two deputies each answer about spending"
    with scenarios, test_tabs {
  play_day([
    :post(:edith_spending),
    :post(:edith_spending),
    :post(:edith_spending),
    :post(:edith_spending),
    :post(:edith_spending),
    :post(:edith_spending),
    :post(:edith_spending),
    :answer(5, :yes),
    :reassess(:edith_spending),
    :answer(6, :yes),
    :answer(4, :yes),
    :withdraw(7),
    :go_or_return(1),
    :answer(3, :no),
    :restart,
    :answer(1, :yes),
    :reassess(:edith_spending),
    :answer(8, :yes),
    :reassess(:edith_spending),
  ])
}
