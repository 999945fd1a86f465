// A helper's round, to print and carry.
import icons { Icon }
import locale
import ../../src/visits
import ./layout { Shell }
import ./visits_screen { in_calling_order, still_to_ask }
import ./words

view SheetScreen(helper_id: Text) at "/rounds/{helper_id}" in Shell {
  live sheet = await Server.visits.sheet(helper_id)

  <title>"{@sheet.helper}'s round"</title>
  <header>
    <hgroup>
      <h1>"{@sheet.helper}'s round"</h1>
      <p>{locale.moment_date(@sheet.at, :full)}</p>
    </hgroup>
    <button on.click={Window.print()}><Icon name={icons.printer}/>"Print this sheet"</button>
  </header>
  <ul class="round-sheet">
    for visit in in_calling_order(@sheet.visits) {
      <li>
        <h2>{visit.name}</h2>
        if not visit.contact.is_blank() { <p><strong>{visit.contact}</strong></p> }
        <ul>
          for question in still_to_ask(visit) {
            <li>
              <p>{question.wording.title}</p>
              <p>"Closes {words.day_and_time(question.closes_at)}"</p>
            </li>
          }
        </ul>
      </li>
    }
    if @sheet.visits.is_empty() {
      <li><p>"Nobody on this round needs a visit just now."</p></li>
    }
  </ul>
}
