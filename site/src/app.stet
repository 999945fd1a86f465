// The page. Each screen is a view with an address. To add one, write it in a file of its own and
// import that file here.
import calls { CallError }
import site
import ./keys { Headline }
import ./layout { Shell }
import ./account_screen
import ./follow_up_screen
import ./home_screen
import ./people_screen
import ./person_screens
import ./question_screen
import ./questions_screen
import ./reset_screens
import ./results_screen
import ./rounds_screen
import ./sheet_screen
import ./sign_in { SignInForm }
import ./visit_screen
import ./visits_screen
import ./voice { BrowserVoice, Narrator, Voice }
import ./vote_screen
import ./wording_screens

const config = site.Config {}

with Voice = BrowserVoice {}

// This takes a screen's place if there's no such address, or if a query that the screen awaits is
// refused.
view ErrorPage(error: CallError) at else in Shell {
  // If a session has just ended, the layout is already offering a sign-in.
  if error.kind is :signed_out and not Server.session_ended {
    <main class="flow narrow"><SignInForm/></main>
  } else {
    <div class="ask">
      <Narrator script={error.message}/>
      <Headline>{error.message}</Headline>
      <div class="choices"><a class="button primary" href="/">"Back to the start"</a></div>
    </div>
  }
}
