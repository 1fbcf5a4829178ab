// A home with a realistic morning's business. It suits screenshots too, with `stet eval`.
import server/scenarios { wait }
import ./answers
import ./cast {
  Home, ask, go_away, invited, new_contact, new_resident, set_able, setting_order, today_at,
}

pub data BusyHome { home: Home, open_id: Text, answered_id: Text, stuck_id: Text }

pub fn busy_home() -> BusyHome {
  priya = invited("Priya Nair", :staff)
  (omar, ann) = (invited("Omar Haddad", :staff), invited("Ann Reed", :admin))
  edith = new_resident(priya, "Edith Hale", "12")
  arthur = new_resident(priya, "Arthur Okonkwo", "7")
  mabel = new_resident(priya, "Mabel Fitzwilliam-Jones", "21")
  sarah = new_contact(priya, edith, "Sarah Whitfield", "Daughter")
  tom = new_contact(priya, edith, "Tom Hale", "Son")
  june = new_contact(priya, edith, "June Abbott", "Friend")
  grace = new_contact(priya, arthur, "Grace Okonkwo", "Niece")
  edith.send(setting_order(priya, edith, :spending, [tom.id, sarah.id]))
  edith.send(setting_order(priya, edith, :outings, [sarah.id, tom.id, june.id]))
  edith.send(setting_order(priya, edith, :visitors, [june.id]))
  set_able(priya, edith, :spending, false)
  set_able(priya, edith, :outings, false)
  set_able(priya, arthur, :spending, false)
  ann.send(setting_order(priya, arthur, :spending, [grace.id], "Power of attorney, 4 May 2025"))

  answered_id = ask(priya, edith, :outings, "May Edith go to the concert at St Mark's?")
  stuck_id = ask(priya, arthur, :spending, "Can we replace Arthur's glasses?", 89, today_at(10))
  open_id =
    ask(priya, edith, :outings, "May Edith join the seaside trip?", 18.5, today_at(65), trip)
  _ = ask(priya, edith, :spending, "Shall we book the hairdresser every fortnight?", 22)
  _ = ask(priya, edith, :visitors, "Would you like the vicar to call on Sunday?")
  _ = ask(priya, mabel, :visitors, "May your nephew bring his dog?")

  wait(25m)
  go_away(sarah, sarah, until: today_at(200))
  go_away(priya, grace)
  wait(50m)
  tom.send(Server.answers.give(answered_id, 2, :yes, "She'd love that. Please take her warm coat."))
  BusyHome {
    home: Home { priya, omar, ann, edith, sarah, tom, june },
    open_id,
    answered_id,
    stuck_id,
  }
}

const trip = "The minibus leaves at 10 and is back by 4. Two carers are going, with her wheelchair."
