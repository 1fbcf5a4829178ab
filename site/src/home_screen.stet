// The first screen, which is the whole board for staff and their own part of it for anyone else.
import ../../src/absences
import ../../src/account
import ../../src/notes
import ../../src/orders
import ../../src/questions
import ./board { Board }
import ./inbox { Inbox }
import ./layout { Shell }
import ./standing { Standing }

view HomeScreen() at "/" in Shell {
  live me = await Server.account.me()
  live open = await Server.questions.open()
  live spoken = await Server.notes.waiting()
  live chains = await Server.orders.mine()
  live absence = await Server.absences.mine()

  if @me.is_staff {
    <Board open={@open} notes={@spoken}/>
  } else {
    <Inbox me={@me} open={@open} notes={@spoken} chains={@chains}/>
    <Standing me={@me} chains={@chains} absence={@absence}/>
  }
}
