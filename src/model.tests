// Plays random mornings against the real server, beside a plain model of the brief. All of the
// questions are about Edith's outings, for which her deputies begin as Sarah, Tom and June.
import server/scenarios
import ./answers
import ./cast { Actor, Home, ask, come_back, go_away, new_home, set_able, setting_order }
import ./main { play }
import ./questions

type Who = edith | sarah | tom | june

type Step =
  | reassess
  | go_or_return(Who)
  | move_to_front(Who)
  | take_off(Who)
  | open(Who)
  | answer(Who)

// `may_answer` has each person who has opened the question, and has had authority ever since.
data Model {
  is_able: Bool = false,
  order: List<Who> = [:sarah, :tom, :june],
  is_her_order: Bool = true,
  away: List<Who> = [],
  may_answer: List<Who> = [],
}

fn Model.speaker(self) -> Who? {
  if @is_able { return :edith }
  for who in @order {
    if not @away.has(who) { return who }
  }

  none
}

// `opened` has the turn that each person saw when they last opened the question as theirs.
data Run { home: Home, question_id: Text, model: Model = Model {}, opened: Map<Who, Int> = Map() }

fn Run.actor(self, who: Who) -> Actor {
  match who {
    :edith => @home.edith
    :sarah => @home.sarah
    :tom => @home.tom
    :june => @home.june
  }
}

fn Run.take_step(edit self, step: Step) {
  match step {
    :go_or_return(:edith) | :move_to_front(:edith) | :take_off(:edith) | :reassess => {
      @model.is_able = not @model.is_able
      set_able(@home.priya, @home.edith, :outings, @model.is_able)
    }
    :go_or_return(who) if @model.away.has(who) => {
      @model.away.retain(it => it != who)
      come_back(@actor(who))
    }
    :go_or_return(who) => {
      @model.away.push(who)
      go_away(@home.priya, @actor(who))
    }
    :move_to_front(who) => @reorder(List.filled(1, who) + @model.order.filter(it => it != who))
    :take_off(who) => @reorder(@model.order.filter(it => it != who))
    :open(who) => @open(who)
    :answer(who) => @answer(who)
  }

  speaker = @model.speaker()
  @model.may_answer.retain(who => who == speaker)
}

fn Run.reorder(edit self, order: List<Who>) {
  is_same = order == @model.order
  author = if @model.is_able { copy @home.edith } else { @home.ann }
  reply = author.post_call(
    setting_order(author, @home.edith, :outings, order.map(who => @actor(who).id), "A letter")
  )
  is_needless = is_same and @model.is_her_order and not @model.is_able
  expect reply.status() == if is_needless { 400 } else { 200 }
  if not is_same or @model.is_able {
    (@model.order, @model.is_her_order) = (order, @model.is_able)
  }
}

fn Run.open(edit self, who: Who) {
  if @model.speaker() != who { return }
  @opened[who] = @actor(who).send(Server.questions.one(@question_id)).turns.size
  @model.may_answer.push(who)
}

fn Run.answer(edit self, who: Who) {
  call = Server.answers.give(@question_id, @opened.get(who) else 0, :yes, "")
  was_saved = @actor(who).post_call(call).status() == 200
  expect was_saved == @model.may_answer.has(who)
  if not was_saved { return }

  expect @home.answer_of(@question_id)?.receipt.speaker()?.id == @actor(who).id
  @question_id = ask(@home.priya, @home.edith, :outings, "And tomorrow?")
  (@opened, @model.may_answer) = (Map(), [])
}

test "the server asks whom the model would, and takes just the answers that it would" (
  steps: [Step; 24],
) with scenarios {
  set_time_limit(5m)
  play(() => {
    home = new_home()
    set_able(home.priya, home.edith, :outings, false)
    var run = Run { home, question_id: ask(home.priya, home.edith, :outings, "Seaside?") }
    run.open(:sarah)
    for step in steps {
      run.take_step(step)
      asked =
        Who.all.filter(who => run.actor(who).send(Server.questions.open()).any(it => it.is_mine))
      expect asked == Who.all.filter(who => who == run.model.speaker())
    }
  })
}
