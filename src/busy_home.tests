// A home with a realistic morning's business. It suits screenshots too, with `stet eval`.
import server/scenarios { TestClient, wait }
import ../share/subject { Subject }
import ./account { signed_in }
import ./answers
import ./cast {
  Actor, Family, go_away, new_contact, new_nurse, new_resident, set_able, setting_order, today_at,
}
import ./question_rows { Cost, Details, Title }
import ./questions

pub data BusyHome { family: Family, open_id: Text, answered_id: Text, stuck_id: Text }

pub fn busy_home() -> BusyHome {
  nurse = new_nurse("Priya Nair")
  edith = new_resident(nurse, "Edith Hale", "12")
  arthur = new_resident(nurse, "Arthur Okonkwo", "7")
  mabel = new_resident(nurse, "Mabel Fitzwilliam-Jones", "21")
  sarah = new_contact(nurse, edith, "Sarah Whitfield", "Daughter")
  tom = new_contact(nurse, edith, "Tom Hale", "Son")
  june = new_contact(nurse, edith, "June Abbott", "Friend")
  grace = new_contact(nurse, arthur, "Grace Okonkwo", "Niece")
  edith.client.send(setting_order(nurse, edith, :spending, [tom.id, sarah.id]))
  edith.client.send(setting_order(nurse, edith, :outings, [sarah.id, tom.id, june.id]))
  edith.client.send(setting_order(nurse, edith, :visitors, [june.id]))
  set_able(nurse, edith, :spending, false)
  set_able(nurse, edith, :outings, false)
  set_able(nurse, arthur, :spending, false)
  signed_in("admin")
    .send(setting_order(nurse, arthur, :spending, [grace.id], "Power of attorney, 4 May 2025"))

  answered_id = post(nurse, edith, :outings, "May Edith go to the concert at St Mark's?")
  stuck_id = post(nurse, arthur, :spending, "Can we replace Arthur's glasses?", 89, today_at(10))
  open_id =
    post(nurse, edith, :outings, "May Edith join the seaside trip?", 18.5, today_at(65), trip)
  _ = post(nurse, edith, :spending, "Shall we book the hairdresser every fortnight?", 22)
  _ = post(nurse, edith, :visitors, "Would you like the vicar to call on Sunday?")
  _ = post(nurse, mabel, :visitors, "May your nephew bring his dog?")

  wait(25m)
  go_away(sarah.client, sarah, until: today_at(200))
  go_away(nurse, grace)
  wait(50m)
  tom.client.send(
    Server.answers.give(answered_id, 2, :yes, "She'd love that. Please take her warm coat.")
  )
  BusyHome { family: Family { nurse, edith, sarah, tom, june }, open_id, answered_id, stuck_id }
}

const trip = "The minibus leaves at 10 and is back by 4. Two carers are going, with her wheelchair."

fn post(
  nurse: TestClient,
  resident: Actor,
  subject: Subject,
  title: Title,
  cost: Cost? = none,
  needed_by: Moment? = none,
  details: Details = "",
) -> Text {
  nurse.send(Server.questions.post(resident.id, subject, title, details, cost, needed_by))
}
