// Notes of whom a resident chose as her deputies.
import server/scenarios { wait }
import ./cast { ask, chain_of, new_home, set_able, setting_order }
import ./contacts { ContactDetails }
import ./main { play }
import ./notes
import ./orders
import ./residents

with scenarios

test "a note of an order follows the rules for any order" {
  play(() => {
    home = new_home(visitors: [:tom])
    mabel = home.add_mabel()
    priya = home.priya
    expect priya.send(home.noting_order(mabel, :outings, [home.june.id])) fails e
      and e.message == "One of those people is no longer a contact."
    expect priya.send(home.noting_order(home.edith, :visitors, [home.tom.id])) fails e
      and e.message == "That's already Edith's own choice."
    expect priya.send(home.noting_order(mabel, :visitors, [])) fails e
      and e.message == "That's already Mabel's own choice."
    for outsider in [copy home.tom, copy home.edith] {
      expect outsider.send(home.noting_order(home.edith, :visitors, [])) fails e
        and e.kind is :forbidden
    }

    set_able(priya, mabel, :outings, false)
    expect home.ann.send(home.noting_order(mabel, :outings, [home.tom.id])) fails e
      and e.kind is :forbidden
    priya.send(Server.residents.set_moved_out(mabel.id, true))
    expect priya.send(home.noting_order(mabel, :visitors, [home.tom.id])) fails e
      and e.message == "Mabel has moved out."

    home.omar.send(Server.notes.confirm(priya.send(home.noting_order(home.edith, :visitors, []))))
    expect home.deputies(home.edith, :visitors) == []
  })
}

test "an order has one note at a time, which holds up no other" {
  play(() => {
    home = new_home(visitors: [:tom])
    mabel = home.add_mabel()
    (priya, sarah_id) = (home.priya, home.sarah.id)
    _ = priya.send(home.noting_order(mabel, :visitors, [sarah_id]))
    expect priya.send(home.noting_order(mabel, :visitors, [home.tom.id])) fails e
      and e.message == "Another note about this is already waiting for its witness."
    _ = priya.send(home.noting_answer(ask(home.priya, mabel, :visitors), :yes))
    _ = priya.send(home.noting_order(mabel, :outings, [sarah_id]))
    _ = priya.send(home.noting_order(home.edith, :visitors, [sarah_id]))
    for id in home.waiting() { home.omar.send(Server.notes.confirm(id)) }
  })
}

test "writing is refused if the order has changed since it was opened, even if it changed back" {
  play(() => {
    home = new_home(visitors: [:tom])
    opened = home.noting_order(home.edith, :visitors, [home.sarah.id])
    home.edith.send(setting_order(home.ann, home.edith, :visitors, []))
    if each(true, false) {
      home.edith.send(setting_order(home.ann, home.edith, :visitors, [home.tom.id]))
    }

    expect home.priya.send(opened) fails e and e.message.starts_with("This order has changed")
  })
}

type Upset = contact_removed | moved_out | unable | day_passed | order_saved

test "a note of an order lapses for good, even if what ended it is undone" {
  upset = each(Upset.all)
  play(() => {
    home = new_home(visitors: [:tom])
    mabel = home.add_mabel()
    (priya, sarah_id) = (home.priya, home.sarah.id)
    resident = if upset is :order_saved { home.edith } else { mabel }
    id = priya.send(home.noting_order(resident, :visitors, [sarah_id]))
    match upset {
      :contact_removed => {
        priya.send(Server.contacts.remove(resident.id, sarah_id))
        details = ContactDetails { relationship: "Friend", phone: "" }
        expect priya.send(Server.contacts.add(resident.id, "Sarah", "sarah@example.com", details))
          == sarah_id
      }
      :moved_out => for is_out in [true, false] {
        priya.send(Server.residents.set_moved_out(resident.id, is_out))
      }
      :unable => for is_able in [false, true] { set_able(priya, resident, :visitors, is_able) }
      :day_passed => wait(24h)
      :order_saved =>
        resident.send(setting_order(priya, resident, :visitors, [sarah_id, home.tom.id]))
    }

    expect home.omar.send(Server.notes.confirm(id)) fails e
      and e.message == "That note is no longer waiting."
    expect home.deputies(resident, :visitors)
      == if upset is :order_saved { ["Sarah", "Tom"] } else { [] }
  })
}

test "a spoken order clears her notice, and isn't among her 30 changes in a day" {
  play(() => {
    home = new_home(visitors: [:tom])
    (edith, ann) = (home.edith, home.ann)
    set_able(ann, home.edith, :visitors, false)
    ann.send(setting_order(ann, home.edith, :visitors, [home.sarah.id], "A letter"))
    set_able(ann, home.edith, :visitors, true)
    wait(24h)
    for round in 0..30 {
      if round == 15 {
        expect edith.send(Server.orders.mine()).any(it => it.needs_checking())
        keeping = home.noting_order(home.edith, :visitors, [home.sarah.id])
        home.omar.send(Server.notes.confirm(home.priya.send(keeping)))
        expect not edith.send(Server.orders.mine()).any(it => it.needs_checking())
      }

      deputy = if round % 2 == 0 { home.tom } else { home.sarah }
      edith.send(setting_order(edith, home.edith, :outings, [deputy.id]))
    }

    expect edith.send(setting_order(edith, home.edith, :outings, [])) fails e
      and e.message.starts_with("You've made too many changes")
    home.omar.send(
      Server.notes.confirm(home.priya.send(home.noting_order(home.edith, :outings, [])))
    )
    expect chain_of(edith, home.edith, :outings).named?.recorded.by.name == "Edith"
  })
}
