// Notes, when several people act at once or the server fails.
import tasks
import server/scenarios
import ./answers
import ./cast { Actor, ask, invited, new_resident, set_able, signed_in }
import ./main { play }
import ./notes
import ./questions

with scenarios

// As few people as will do, so that a simulation has time to try many orders.
data Scene { writer: Actor, omar: Actor, edith: Actor, question_id: Text }

fn scene() -> Scene {
  writer = signed_in("admin")
  edith = new_resident(writer, "Edith")
  question_id = ask(writer, edith, :outings, "Park?")
  Scene { writer, omar: invited("Omar", :staff), edith, question_id }
}

fn Scene.write_yes(self) -> Text {
  @writer.send(Server.notes.write_answer(@question_id, 1, :yes, "Do", @omar.id))
}

test "of two notes that are written at once for a question, just one is saved" {
  play(() => {
    home = scene()
    simulate(only: [], () => {
      statuses = tasks.map_index(2, i => {
        (person, witness_id) = if i == 0 {
          (copy home.writer, copy home.omar.id)
        } else {
          (copy home.omar, copy home.writer.id)
        }

        person.post_call(Server.notes.write_answer(home.question_id, 1, :yes, "Do", witness_id))
          .status()
      })

      expect statuses.sorted() == [200, 400] and home.writer.send(Server.notes.waiting()).size == 1
    })
  })
}

type Rival = own_answer | cancellation | assessment

test "when confirming meets what would end the note, what's saved is what each was told" {
  rival = each(Rival.all)
  play(() => {
    home = scene()
    id = home.write_yes()
    simulate(only: [], () => {
      saved = tasks.map_index(2, i => {
        if i == 0 {
          return home.omar.post_call(Server.notes.confirm(id)).status() == 200
        }

        match rival {
          :own_answer =>
            home.edith.post_call(Server.answers.give(home.question_id, 1, :no, "")).status() == 200
          :cancellation => home.writer.post_call(Server.notes.cancel(id)).status() == 200
          :assessment => {
            set_able(home.writer, home.edith, :outings, false)
            true
          }
        }
      })

      detail = home.writer.send(Server.questions.one(home.question_id))
      expect rival is :assessment or saved[0] != saved[1]
      expect saved[0] == (detail.outcome is some(:answered(answer)) and answer.spoken is not none)
      if detail.outcome is some(:answered(answer)) {
        expect answer.receipt.is_able and saved[0] == (answer.choice is :yes)
      }

      expect home.writer.send(Server.notes.waiting()).is_empty()
    })
  })
}

test "a note is confirmed once, even if the server crashes or its disk fails" {
  play(() => {
    home = scene()
    confirming = Server.notes.confirm(home.write_yes())
    omar = home.omar.client.with_header("idempotency-key", "k1")
    _ = simulate(() => omar.post_call(confirming))
    omar.send(confirming)
    outcome = home.writer.send(Server.questions.one(home.question_id)).outcome
    expect outcome is some(:answered(answer)) and answer.spoken?.witnessed.by.name == "Omar"
    expect home.writer.send(Server.notes.waiting()).is_empty()
  })
}
