// The first screen.
import ../../src/account
import ./layout { Shell }
import ./my_questions { MyQuestions }

view Home() at "/" in Shell {
  live me = await Server.account.me()

  <h1>"Hello, {@me.name}"</h1>
  if @me.may_vote { <MyQuestions/> }
}
