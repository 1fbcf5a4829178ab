// Follows README.md's example, from the first sign-in to the receipt.
import test_tabs { open_tab }
import server/scenarios { checkpoint }
import ./account { sign_in_by_form }
import ./cast { email_of }
import ./main { play }
import ./reading { mailed_code, read }

test "a new manager gets as far as the receipt for a fallback deputy's answer"
    with scenarios, test_tabs {
  play(() => {
    (desk, since) = (open_tab("/"), checkpoint())
    sign_in_by_form(desk, "admin", "a-password")
    desk.click("Residents")
    desk.click("Add a resident")
    desk.type("Name", "Edith")
    desk.type("Room", "12")
    desk.click("Add with no account")
    for (name, relationship) in [("Tom", "Son"), ("Sarah", "Daughter")] {
      desk.click("Add a contact")
      desk.type("Name", name)
      desk.type("Relationship", relationship)
      desk.type("Email", email_of(name))
      desk.click("Add contact")
    }

    code = mailed_code("Sarah", since)
    desk.click("Record ability to decide")
    desk.click("Can decide about spending")
    desk.type("Reason", "Assessed today")
    desk.click("Record")
    for button in ["Choose deputies for spending", "Add Tom", "Add Sarah"] { desk.click(button) }
    desk.type("Document that this comes from", "Power of attorney")
    for button in ["Save order", "Mark unreachable: Tom", "Record", "Ask a question", "Spending"] {
      desk.click(button)
    }

    expect desk.is_visible("This will go to Sarah")
    title = "May we buy Edith a winter coat?"
    desk.type("Question", title)
    desk.click("Post question")

    tab = open_tab("/reset#{code}", browser: "private")
    tab.type("Password", "another-long-password")
    tab.click("Set password")
    tab.click("Sign in with it")
    sign_in_by_form(tab, "Sarah", "another-long-password")
    for target in [title, "Yes", "Send answer"] { tab.click(target) }

    desk.click("Decisions")
    desk.click(title)
    why = "Edith was recorded as unable to decide about spending. Sarah was the second deputy, and Tom, who was ahead, was unreachable."
    expect read(tab, ".why") == [why] and read(desk, ".why") == [why]
  })
}
