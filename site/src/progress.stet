// The pieces that show the secretary how far a question has got.
import calls
import widgets/dialog
import ../../src/ballot { Standing }
import ../../src/follow_up { MemberProgress, QuestionProgress }
import ./words

pub table describe(standing: Standing) -> Str {
  :no_answer          => "No answer yet"
  :needs_second_visit => "One visit only"
  :disagreed          => "Helpers disagreed"
  :confirmed          => "Confirmed by two helpers"
  :voted_themselves   => "Voted themselves"
  :sealed             => "Hidden, as you were a helper"
}

pub fn count(question: QuestionProgress, standing: Standing) -> Int {
  question.members.count(member => member.progress.standing == standing)
}

pub view Turnout(question: QuestionProgress) {
  live counted = count(question, :voted_themselves) + count(question, :confirmed)
  live hidden = count(question, :sealed)

  <div class="turnout">
    <p>
      <strong>
        if @hidden > 0 { "At least " }
        "{@counted} of {question.members.size} counted."
      </strong>
      " {count(question, :voted_themselves)} voted themselves, and {count(question, :confirmed)} through helpers."
      if @hidden > 0 { " {@hidden} hidden, as you were a helper." }
    </p>
    <Bar part={@counted} whole={question.members.size}/>
  </div>
}

// The words beside a bar give its figures, so a screen reader skips it.
pub view Bar(part: Int, whole: Int) {
  <div class="bar" aria-hidden="true">
    <div style.width="{if whole == 0 { 0 } else { part * 100 / whole }}%"></div>
  </div>
}

pub view VisitsMade(member: MemberProgress) {
  for i, visit in member.progress.visits key i {
    <p>"{visit.helper} asked on {words.day_and_time(visit.at)}"</p>
  }
}

pub view StartAgain(question_id: Text, member: MemberProgress) {
  live decision = calls.deciding_on(member.progress)

  action start_again() {
    skip if running

    is_sure = await dialog.confirm(
      "Start {member.name}'s visits again?",
      detail: "What helpers have entered for this question is thrown away. {what_follows(member)}",
      accept: "Yes, start again",
    )
    if is_sure {
      await Server.follow_up.start_again(question_id, member.id, @decision.seen)
    }
  }

  <button aria-label="Start again for {member.name}" on.click={start_again()}>"Start again"</button>
}

fn what_follows(member: MemberProgress) -> Text {
  if not member.has_vote {
    return "No helper will visit, since {member.name} no longer has a vote."
  }

  if member.wants_help { return "It takes two new visits to replace it." }
  "No helper will visit, since {member.name} isn't down for visits. You can change that under People."
}
