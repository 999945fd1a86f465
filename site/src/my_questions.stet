// The part of the first screen that's for someone who has a vote.
import icons { Icon }
import ../../src/plan { Helper }
import ../../src/voting { MyQuestion }
import ./plan_parts { names_of }
import ./voice { Narrator, sentences }
import ./vote_screen { describe_ballot, is_waiting }
import ./words

// `greeting` is read aloud first.
pub view MyQuestions(greeting: Text, helpers: List<Helper>) {
  live loaded = Server.voting.list()

  questions = @loaded else return
  waiting = questions.filter(is_waiting)

  if not helpers.is_empty() { <p class="lead">{who_will_call(helpers)}</p> }
  <p class="lead">{summary(questions.size, waiting.size)}</p>
  if waiting.first() is some(first) {
    <div class="choices">
      <a class="button primary" href="/vote/{first.id}">
        "Start voting"
        <Icon name={icons.arrow_right}/>
      </a>
    </div>
  }
  <Narrator
    script={sentences([
      greeting,
      who_will_call(helpers),
      summary(questions.size, waiting.size),
      if waiting.is_empty() { "" } else { "Press Start voting" },
    ])}
  />
  if not questions.is_empty() {
    <section>
      <h2>"Your questions"</h2>
      <ul class="tiles">
        for question in questions { <QuestionTile question={question}/> }
      </ul>
    </section>
  }
}

fn who_will_call(helpers: List<Helper>) -> Text {
  match helpers.size {
    0 => ""
    1 => "Your helper is {names_of(helpers)}"
    else => "Your helpers are {names_of(helpers)}"
  }
}

fn summary(open: Int, waiting: Int) -> Text {
  if open == 0 { return "There's nothing to vote on just now." }
  if waiting == 0 { return "You've answered every question. Thank you." }
  "{waiting.with_noun("question is", "questions are")} waiting for your vote."
}

view QuestionTile(question: MyQuestion) {
  <li>
    <a href="/vote/{question.id}">{question.wording.title}</a>
    <p class="marked">
      <Icon name={if is_waiting(question) { icons.circle_dashed } else { icons.circle_check_big }}/>
      <strong>{describe_ballot(question)}</strong>
    </p>
    <p>"Closes {words.day_and_time(question.closes_at)}"</p>
  </li>
}

pub view HelpRequest(wants_help: Bool) {
  <section>
    <h2>"Would you like help?"</h2>
    <p role="status">
      if wants_help {
        "You're on the helpers' list. One will ask for your answers, and another will ask again later, to be sure. You can still vote here, and then your own vote is the one that counts."
      } else {
        "A helper can read the questions to you, and enter your answers."
      }
    </p>
    <div class="choices">
      <button on.click={await Server.voting.set_wants_help(not wants_help)}>
        <Icon name={icons.hand_helping}/>
        if wants_help { "I no longer need a helper" } else { "Ask for a helper" }
      </button>
    </div>
  </section>
}
