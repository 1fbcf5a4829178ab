// Plays random things that can happen to one contact, beside a plain model of NOTES.md, and
// compares their mail and their first screen after every step.
import calls { Seen }
import test_tabs
import server/scenarios { Checkpoint, checkpoint, kill, start, wait }
import ./absences
import ./cast { Actor, invited, new_contact, new_resident, setting_order, signed_in }
import ./contacts { ContactDetails }
import ./main { play }
import ./people
import ./reading { mails }
import ./residents

type Recorder = priya | manager | zed | edith
type Length = no_end | an_hour | already_over

type Step =
  | mark(Recorder, Length)
  | mark_from_stale_screen(Recorder)
  | mark_back(Recorder)
  | two_hours_pass
  | disable_or_enable
  | restart
  | name_or_take_off
  | move_out_or_in
  | remove_or_add
  | press_im_back

// `away` is none while Zed can be reached.
data Model {
  away: Length? = none,
  is_contact: Bool = true,
  is_named: Bool = true,
  has_moved_out: Bool = false,
  is_disabled: Bool = false,
  mails: Int = 0,
}

fn Model.may_mark(self, recorder: Recorder) -> Bool {
  recorder != :edith and @is_contact and not @is_disabled
}

fn Model.may_mark_back(self, recorder: Recorder) -> Bool {
  @may_mark(recorder) or (recorder is :zed and @away is not none and not @is_disabled)
}

data Run {
  priya: Actor,
  manager: Actor,
  edith: Actor,
  zed: Actor,
  began: Checkpoint,
  model: Model = Model {},
}

fn Run.actor(self, recorder: Recorder) -> Actor {
  match recorder {
    :priya => @priya
    :manager => @manager
    :zed => @zed
    :edith => @edith
  }
}

fn Run.seen(self) -> Seen<Moment?> {
  if @model.is_disabled {
    return Seen.of(@priya.send(Server.absences.list()).first()?.absence.recorded.at)
  }

  Seen.of(@zed.send(Server.absences.mine())?.recorded.at)
}

fn Run.take_step(edit self, step: Step) {
  match step {
    :mark(recorder, length) => @mark(recorder, length)
    :mark_from_stale_screen(recorder) => {
      call = Server.absences.start(@zed.id, Seen.of(some(Moment.epoch())), "", none)
      expect @actor(recorder).post_call(call).status() != 200
    }
    :mark_back(recorder) => {
      reply = @actor(recorder).post_call(Server.absences.end(@zed.id, @seen()))
      expect (reply.status() == 200) == @model.may_mark_back(recorder)
      if @model.may_mark_back(recorder) { @model.away = none }
    }
    :two_hours_pass => {
      wait(2h)
      if @model.away == :an_hour { @model.away = none }
    }
    :disable_or_enable => {
      @model.is_disabled = not @model.is_disabled
      @priya.send(Server.people.set_disabled(@zed.id, @model.is_disabled))
      if @model.is_disabled and @model.is_contact { @model.away = :no_end }
      if not @model.is_disabled { @zed = signed_in("Zed") }
    }
    :restart => {
      kill()
      start([])
    }
    :name_or_take_off => @set_named(@model.is_contact and not @model.is_named)
    :move_out_or_in => {
      @model.has_moved_out = not @model.has_moved_out
      @priya.send(Server.residents.set_moved_out(@edith.id, @model.has_moved_out))
    }
    :remove_or_add => @remove_or_add()
    :press_im_back => if @model.away is not none and not @model.is_disabled {
      tab = @zed.open_tab("/")
      tab.click("I'm back")
      tab.close()
      @model.away = none
    }
  }
}

fn Run.mark(edit self, recorder: Recorder, length: Length) {
  until: Moment? = match length {
    :no_end => none
    :an_hour => Clock.now() + 1h
    :already_over => Clock.now() - 1h
  }

  reply = @actor(recorder).post_call(Server.absences.start(@zed.id, @seen(), "No reply", until))
  is_accepted = @model.may_mark(recorder) and length != :already_over
  expect (reply.status() == 200) == is_accepted
  if not is_accepted { return }
  @model.away = length
  if recorder is :priya | :manager { @model.mails += 1 }
}

fn Run.set_named(edit self, is_named: Bool) {
  @model.is_named = is_named
  @edith.send(setting_order(@priya, @edith, :outings, if is_named { [@zed.id] } else { [] }))
}

fn Run.remove_or_add(edit self) {
  if @model.is_contact {
    @set_named(false)
    @priya.send(Server.contacts.remove(@edith.id, @zed.id))
    @model.is_contact = false
  } else if not @model.is_disabled {
    details = ContactDetails { relationship: "Friend", phone: "" }
    _ = @priya.send(Server.contacts.add(@edith.id, "Zed", "zed@example.com", details))
    @model.is_contact = true
  }
}

fn Run.compare_first_screen(self) {
  if @model.is_disabled { return }
  tab = @zed.open_tab("/")
  (is_away, has_orders) = (@model.away is not none, @model.is_named and not @model.has_moved_out)
  expect tab.is_visible("I'm back") == is_away and tab.screen().contains("Unreachable") == is_away
  expect tab.screen().contains("Unreachable until") == (@model.away == :an_hour)
  expect tab.is_visible("You aren't a deputy for anyone who lives here.") == not has_orders
  expect tab.screen().contains("Edith") == has_orders
  tab.close()
}

fn Run.compare_mail(self) {
  expect mails(@began).map(it => it.header("to")) == List.filled(@model.mails, "zed@example.com")
}

// Zed begins as Edith's deputy for outings.
fn play_steps(steps: [Step]) {
  play(() => {
    priya = invited("Priya", :staff)
    edith = new_resident(priya, "Edith")
    zed = new_contact(priya, edith, "Zed")
    var run = Run { priya, manager: signed_in("admin"), edith, zed, began: checkpoint() }
    run.set_named(true)
    for step in steps {
      run.take_step(step)
      run.compare_mail()
      run.compare_first_screen()
    }
  })
}

test "a contact is mailed once for each absence that staff record, and can see it and end it" (
  steps: [Step; 15],
) with scenarios, test_tabs {
  set_time_limit(5m)
  play_steps(steps)
}

test "so he can if he's removed as a contact before he signs in" with scenarios, test_tabs {
  play_steps([:mark(:priya, :no_end), :remove_or_add, :press_im_back, :remove_or_add])
}
