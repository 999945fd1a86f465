// Where a member votes for themselves, one question at a time.
import ../../src/account
import ../../src/voting { MyQuestion }
import ./ask { Ask, Saved }
import ./layout { Shell }

view VoteScreen(id: Text) at "/vote/{id}" in Shell {
  live me = await Server.account.me()
  live question = await Server.voting.one(id)
  live all = await Server.voting.list()
  live next = @all.first_where(other => other.id != id and is_waiting(other))
  live reminder = if @question.ballot.standing is :no_answer {
    ""
  } else {
    "{describe_ballot(@question)} If you vote now, only this vote will count."
  }

  var is_saved = false

  <title>{@question.wording.title}</title>
  if @is_saved {
    <Saved
      headline="Thank you. Your vote is in."
      detail={describe_ballot(@question)}
      hint={if @next is none { "That was the last question" } else { "Press Next question" }}
    >
      <div class="choices">
        if @next is some(following) {
          <a class="button primary" href="/vote/{following.id}">"Next question"</a>
        } else {
          <a class="button primary" href="/">"Finish"</a>
        }
      </div>
    </Saved>
  } else {
    if not @reminder.is_empty() { <p class="note">{@reminder}</p> }
    <Ask
      wording={@question.wording}
      whose="This is {@me.name}'s vote"
      preface={@reminder}
      on.answer={
        await Server.voting.cast(id, value)
        @is_saved = true
      }
    />
  }
}

// Whether this member has neither voted nor had both visits.
pub fn is_waiting(question: MyQuestion) -> Bool {
  question.ballot.standing is :no_answer | :needs_second_visit
}

pub fn describe_ballot(question: MyQuestion) -> Text {
  if question.ballot.choice is some(position) {
    return "You voted for “{question.wording.choices[position]}”."
  }

  match question.ballot.standing {
    :no_answer => "You haven't voted yet."
    :needs_second_visit => "One helper has your answer. It counts once a second confirms it."
    :had_both_visits => "Both visits have been made. Your answer counts if both helpers heard the same. If not, the secretary is told."
    :voted_themselves => "You voted with an earlier sign-in, and that vote counts."
  }
}
