// The first screen, which is the whole board for staff and their own part of it for anyone else.
import ../../src/account
import ../../src/questions
import ./board { Board }
import ./inbox { Inbox }
import ./layout { Shell }

view HomeScreen() at "/" in Shell {
  live me = await Server.account.me()
  live open = await Server.questions.open()

  if @me.is_staff { <Board open={@open}/> } else { <Inbox me={@me} open={@open}/> }
}
