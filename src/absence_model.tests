// Plays random things that can happen to one contact's absence, beside a plain model of NOTES.md.
import calls { Seen }
import server/scenarios { Checkpoint, TestClient, checkpoint, kill, start, wait }
import ./absences
import ./account { signed_in }
import ./cast { Actor, new_contact, new_nurse, new_resident }
import ./main { play }
import ./people

type Recorder = nurse | manager | zed | edith
type Length = no_end | an_hour | already_over

type Step =
  | mark(Recorder, Length)
  | mark_from_stale_screen(Recorder)
  | mark_back(Recorder)
  | two_hours_pass
  | disable_or_enable
  | restart

// `away` is none while Zed can be reached.
data Model { away: Length? = none, is_disabled: Bool = false, mails: Int = 0 }

fn Model.allows(self, recorder: Recorder) -> Bool { recorder != :edith and not @is_disabled }

data Run {
  nurse: TestClient,
  manager: TestClient,
  edith: Actor,
  zed: Actor,
  began: Checkpoint,
  model: Model = Model {},
}

fn Run.client(self, recorder: Recorder) -> TestClient {
  match recorder {
    :nurse => @nurse
    :manager => @manager
    :zed => @zed.client
    :edith => @edith.client
  }
}

fn Run.seen(self) -> Seen<Moment?> {
  Seen.of(@nurse.send(Server.absences.list()).first()?.absence.recorded.at)
}

fn Run.take_step(edit self, step: Step) {
  match step {
    :mark(recorder, length) => @mark(recorder, length)
    :mark_from_stale_screen(recorder) => {
      call = Server.absences.start(@zed.id, Seen.of(some(Moment.epoch())), "", none)
      expect @client(recorder).post_call(call).status() != 200
    }
    :mark_back(recorder) => {
      reply = @client(recorder).post_call(Server.absences.end(@zed.id, @seen()))
      expect (reply.status() == 200) == @model.allows(recorder)
      if @model.allows(recorder) { @model.away = none }
    }
    :two_hours_pass => {
      wait(2h)
      if @model.away == :an_hour { @model.away = none }
    }
    :disable_or_enable => {
      @model.is_disabled = not @model.is_disabled
      @nurse.send(Server.people.set_disabled(@zed.id, @model.is_disabled))
      if @model.is_disabled { @model.away = :no_end } else { @zed.client = signed_in("Zed") }
    }
    :restart => {
      kill()
      start([])
    }
  }

  wait(1s)  // A mail may be sent twice if a restart interrupts it.
}

fn Run.mark(edit self, recorder: Recorder, length: Length) {
  until: Moment? = match length {
    :no_end => none
    :an_hour => Clock.now() + 1h
    :already_over => Clock.now() - 1h
  }

  reply = @client(recorder).post_call(Server.absences.start(@zed.id, @seen(), "No reply", until))
  is_accepted = @model.allows(recorder) and length != :already_over
  expect (reply.status() == 200) == is_accepted
  if not is_accepted { return }
  @model.away = length
  if recorder is :nurse | :manager { @model.mails += 1 }
}

fn Run.compare_mail(self) {
  expect @began.outgoing_calls("MAIL zed@example.com").size == @model.mails
  expect @began.outgoing_calls("MAIL").size == @model.mails
}

// Zed is a contact of Edith.
fn play_steps(steps: [Step]) {
  play(() => {
    nurse = new_nurse()
    edith = new_resident(nurse, "Edith")
    zed = new_contact(nurse, edith, "Zed")
    var run = Run { nurse, manager: signed_in("admin"), edith, zed, began: checkpoint() }
    for step in steps {
      run.take_step(step)
      run.compare_mail()
    }
  })
}

test "a contact is mailed once for each absence that staff record, and for nothing else" (
  steps: [Step; 15],
) with scenarios {
  set_time_limit(5m)
  play_steps(steps)
}
