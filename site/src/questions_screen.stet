// The secretary's list of questions.
import ../../src/question { Phase }
import ../../src/questions { ListedQuestion }
import ./layout { Shell }
import ./words

table heading(phase: Phase) -> Str {
  :open      => "Open for voting"
  :draft     => "Drafts"
  :closed    => "Closed"
  :withdrawn => "Withdrawn"
}

view QuestionsScreen() at "/questions" in Shell {
  live all = await Server.questions.list()

  <title>"Questions"</title>
  <header>
    <h1>"Questions"</h1>
    <a class="button primary" href="/questions/new">"Write a question"</a>
  </header>
  if @all.is_empty() {
    <p class="empty">"There are no questions yet. Members see one only after you open it."</p>
  }
  for phase in [Phase.open, Phase.draft, Phase.closed, Phase.withdrawn] key phase {
    group = @all.filter(question => question.phase == phase)
    if group.is_empty() { continue }
    <section>
      <h2>{heading(phase)}</h2>
      <ul class="tiles">
        for question in group {
          <li>
            <a href="/questions/{question.id}">{question.wording.title}</a>
            <p>{timing(question)}</p>
          </li>
        }
      </ul>
    </section>
  }
}

pub fn timing(question: ListedQuestion) -> Text {
  match (question.phase, question.closes_at) {
    (:open, some(at)) => "Closes {words.day_and_time(at)}"
    (:closed, some(at)) => "Closed {words.day_and_time(at)}"
    (:withdrawn, _) => "Withdrawn, and not counted"
    else => "Members can't see this yet"
  }
}
