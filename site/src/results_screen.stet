// What the club decided.
import icons { Icon }
import locale
import ../../src/results { Outcome }
import ./layout { Shell }
import ./progress { Bar }
import ./voice { Narrator, sentences }

view ResultsScreen(page: u16 = 0) at "/results" in Shell {
  live found = await Server.results.list(page)

  <title>"Results"</title>
  <header>
    <h1>"Results"</h1>
    if not @found.outcomes.is_empty() {
      <Narrator script={sentences(@found.outcomes.flat_map(script))}/>
    }
  </header>
  if @found.outcomes.is_empty() {
    <p class="empty">"Results appear here when the voting on a question has closed."</p>
  }
  for outcome in @found.outcomes {
    <section>
      <h2>{outcome.title}</h2>
      <Totals outcome={outcome}/>
    </section>
  }
  <div class="row">
    if page > 0 {
      <a class="button" href="/results?page={page - 1}">"Newer results"</a>
    }
    if @found.has_older {
      <a class="button" href="/results?page={page + 1}">"Older results"</a>
    }
  </div>
}

pub view Totals(outcome: Outcome) {
  live counted = outcome.totals.sum(total => total.votes)

  <p class="verdict marked"><Icon name={icons.vote}/><span>{verdict(outcome)}</span></p>
  <ul class="totals">
    for i, total in outcome.totals key i {
      <li>
        <p>"{total.label}: " <strong>{total.votes.with_noun("vote", "votes")}</strong></p>
        <Bar part={total.votes} whole={@counted}/>
      </li>
    }
  </ul>
  <p>
    "{@counted.with_noun("vote", "votes")} counted. Closed {locale.moment_date(outcome.closed_at, :long)}."
  </p>
  if strikes(outcome) is some(sentence) { <p>{sentence}</p> }
}

fn strikes(outcome: Outcome) -> Text? {
  if outcome.struck_out == 0 { return none }
  "{outcome.struck_out.with_noun("vote was", "votes were")} struck out by the secretary."
}

fn verdict(outcome: Outcome) -> Text {
  most = outcome.totals.map(total => total.votes).max() else 0
  leaders = outcome.totals.filter(total => total.votes == most).map(total => "“{total.label}”")
  if most == 0 { return "No votes were counted." }
  if leaders.size > 1 { return "It's a tie between {locale.list(leaders)}." }
  "The club chose {leaders[0]}."
}

fn script(outcome: Outcome) -> List<Text> {
  totals = outcome.totals.map(total => "{total.label}: {total.votes.with_noun("vote", "votes")}")
  [outcome.title, verdict(outcome)] + totals + [strikes(outcome) else ""]
}
