// The first screen.
import ../../src/account
import ./follow_up_screen { FollowUpSummary }
import ./layout { Shell }
import ./my_questions { HelpRequest, MyQuestions }
import ./visits_screen { VisitsSummary }

view Home() at "/" in Shell {
  live me = await Server.account.me()
  live greeting = "Hello, {@me.name}"

  <h1>{@greeting}</h1>
  if @me.may_organize { <FollowUpSummary/> }
  if @me.may_visit { <VisitsSummary helper_id={@me.id}/> }
  if @me.may_vote {
    <MyQuestions greeting={@greeting} helpers={@me.helpers}/>
    <HelpRequest wants_help={@me.wants_help}/>
  }
}
