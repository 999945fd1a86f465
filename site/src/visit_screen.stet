// Where a helper asks a member one question, and enters what they say.
import ../../src/visits { ToAsk, Visit }
import ./ask { Ask, Saved }
import ./keys { Headline }
import ./layout { Shell }
import ./visits_screen { still_to_ask }

view VisitScreen(
  member_id: Text,
  question_id: Text,
) at "/visits/{member_id}/{question_id}" in Shell {
  live visit = await Server.visits.one(member_id)
  live question = @visit.questions.first_where(it => it.id == question_id)
  live next = next_after(@visit, question_id)
  var is_saved = false

  <title>"Visiting {@visit.name}"</title>
  if @is_saved {
    <Saved
      headline="{@visit.name}'s answer is saved."
      detail="It counts when two helpers have entered the same choice, so please keep it to yourself."
    >
      <Onward visit={@visit} next={@next}/>
    </Saved>
  } else if @question is some(asked) and asked.need.is_due() {
    <p class="note">
      <strong>
        if asked.need is :first_visit { "First visit" } else { "Second visit" }
        " to {@visit.name}."
      </strong>
      " Read out the question and every choice. Then read their answer back to them."
    </p>
    <Ask
      wording={asked.wording}
      whose="This is {@visit.name}'s answer"
      on.answer={
        await Server.visits.enter(question_id, member_id, value)
        @is_saved = true
      }
    />
    <p><a class="button" href={onward_address(@visit, @next)}>"Skip this question"</a></p>
  } else {
    <Headline>{why_not(@visit.name, @question)}</Headline>
    <Onward visit={@visit} next={@next}/>
  }
}

fn why_not(name: Str, question: ToAsk?) -> Text {
  match question?.need {
    some(:another_helper) => "You've asked {name} this. A different helper asks next."
    some(:had_both_visits) => "{name} has had both visits for this question."
    some(:voted_themselves) => "{name} has voted on this without a helper."
    else => "This question is no longer waiting for {name}."
  }
}

// A visit only goes forward, so it doesn't come back to a question that was skipped. If this one is
// no longer listed, it starts from the top.
fn next_after(visit: Visit, question_id: Str) -> ToAsk? {
  start = visit.questions.find_where(it => it.id == question_id).map(at => at + 1) else 0
  still_to_ask(Visit { ..visit, questions: visit.questions[start..] }).first()
}

fn onward_address(visit: Visit, next: ToAsk?) -> Href {
  if next is some(question) { "/visits/{visit.member_id}/{question.id}" } else { "/visits" }
}

view Onward(visit: Visit, next: ToAsk?) {
  <div class="choices">
    <a class="button primary" href={onward_address(visit, next)}>
      if next is none { "Finish this visit" } else { "Next question for {visit.name}" }
    </a>
  </div>
}
