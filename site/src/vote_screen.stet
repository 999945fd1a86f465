// Where a member votes for themselves, one question at a time.
import ../../src/voting { MyQuestion }
import ./ask { Ask, Saved }
import ./layout { Shell }

view VoteScreen(id: Text) at "/vote/{id}" in Shell {
  live question = await Server.voting.one(id)
  live all = await Server.voting.list()
  live next = @all.first_where(other => other.id != id and is_waiting(other))
  live reminder = if @question.ballot.standing is :no_answer {
    ""
  } else {
    "{describe_ballot(@question)} If you vote now, only this vote will count."
  }

  var is_saved = false

  <title>{@question.wording.title}</title>
  if @is_saved {
    <Saved
      headline="Thank you. Your vote is in."
      detail={describe_ballot(@question)}
      hint={if @next is none { "That was the last question" } else { "Press Next question" }}
    >
      <div class="choices">
        if @next is some(following) {
          <a class="button primary" href="/vote/{following.id}">"Next question"</a>
        } else {
          <a class="button primary" href="/">"Finish"</a>
        }
      </div>
    </Saved>
  } else {
    if not @reminder.is_empty() { <p class="note">{@reminder}</p> }
    <Ask
      wording={@question.wording}
      preface={@reminder}
      on.answer={
        await Server.voting.cast(id, value)
        @is_saved = true
      }
    />
  }
}

// Whether nothing counts for this member yet.
pub fn is_waiting(question: MyQuestion) -> Bool {
  question.ballot.standing is not :confirmed | :voted_themselves
}

pub fn describe_ballot(question: MyQuestion) -> Text {
  if question.ballot.choice is some(position) {
    return "You voted for “{question.wording.choices[position]}”."
  }

  match question.ballot.standing {
    :no_answer => "You haven't voted yet."
    :needs_second_visit => "One helper has your answer. It counts once a second confirms it."
    :disagreed => "Two helpers heard different answers, so neither counts."
    :confirmed => "Two helpers confirmed your answer, so it counts."
    :voted_themselves => "You voted with an earlier sign-in, and that vote counts."
    :sealed => "Both visits have been made."
  }
}
