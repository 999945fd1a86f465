// The secretary's list of members whose answers disagreed, or who still need a visit.
import icons { Icon }
import ../../src/ballot { Standing }
import ../../src/follow_up { MemberProgress, QuestionProgress }
import ./layout { Shell }
import ./names { by_name }
import ./progress { StartAgain, Turnout, VisitsMade }
import ./words

// The groups on the list, most pressing first.
table Group    | standing: Standing  | heading: Str {
  disagreed    | :disagreed          | "Answers disagreed"
  second_visit | :needs_second_visit | "Need a second visit"
  first_visit  | :no_answer          | "Need a first visit"
  sealed       | :sealed             | "Ask another secretary, as you were one of the helpers"
}

// Who belongs under each heading. Helpers can't visit a member who has lost their vote, and don't
// start on one who hasn't asked.
spec fn belongs_in(group: Group, member: MemberProgress) -> Bool {
  member.has_vote and match member.progress.standing {
    :disagreed => group is :disagreed
    :needs_second_visit => group is :second_visit
    :no_answer => group is :first_visit and member.wants_help
    :sealed => group is :sealed
    :confirmed | :voted_themselves => false
  }
}

fn Group.members(self, question: QuestionProgress) -> List<MemberProgress> {
  claim is_permutation(result, question.members.filter(member => belongs_in(self, member)))

  members = question.members.filter(member => {
    member.has_vote
      and member.progress.standing == @standing
      and (member.wants_help or self is not :first_visit)
  })

  by_name(members, it => it.name)
}

view FollowUpScreen() at "/follow-up" in Shell {
  live questions = await Server.follow_up.open_questions()

  <title>"Follow-up"</title>
  <header>
    <h1>"Who needs a visit"</h1>
    <button on.click={Window.print()}><Icon name={icons.printer}/>"Print this list"</button>
  </header>
  if @questions.is_empty() { <p class="empty">"No question is open just now."</p> }
  for question in @questions {
    <section>
      <hgroup>
        <h2><a href="/questions/{question.id}">{question.title}</a></h2>
        if question.closes_at is some(at) { <p>"Closes {words.day_and_time(at)}"</p> }
      </hgroup>
      <Turnout question={question}/>
      for group in Group.all key group { <GroupList group={group} question={question}/> }
      if Group.all.all(group => group.members(question).is_empty()) {
        <p>"Nobody is waiting for a visit."</p>
      }
    </section>
  }
}

view GroupList(group: Group, question: QuestionProgress) {
  live members = group.members(question)

  if @members.is_empty() { return }
  <div class="group" class.urgent={group is :disagreed}>
    <h3>"{group.heading} ({@members.size})"</h3>
    if group is :disagreed {
      <p>
        "Start again to have helpers ask them afresh, if they still want help. Please don't show helpers this part."
      </p>
    }
    <ul class="rows">
      for member in @members {
        <li>
          <div>
            <p>
              <strong>{member.name}</strong>
              if not member.contact.is_blank() { " · {member.contact}" }
            </p>
            <VisitsMade member={member}/>
          </div>
          if group is :disagreed { <StartAgain question_id={question.id} member={member}/> }
        </li>
      }
    </ul>
  </div>
}

// A member who is in a group for several questions is still one member.
fn count_members(questions: [QuestionProgress], group: Group) -> Int {
  Set.of(questions.flat_map(question => group.members(question).map(member => member.id))).size
}

// The part of the first screen that's for the secretary.
pub view FollowUpSummary() {
  live loaded = Server.follow_up.open_questions()

  questions = @loaded else return

  if questions.is_empty() {
    <p class="lead">"No question is open just now."</p>
    <div class="choices">
      <a class="button" href="/questions/new">"Write a question"</a>
      <a class="button" href="/people/new">"Add a member or a helper"</a>
    </div>
  } else {
    <dl class="figures">
      for group in Group.all key group {
        members = count_members(questions, group)
        if group is :sealed and members == 0 { continue }
        <div><dt>{group.heading}</dt><dd>"{members}"</dd></div>
      }
    </dl>
    <div class="choices">
      <a class="button" href="/follow-up">
        "See who needs a visit" <Icon name={icons.arrow_right}/>
      </a>
    </div>
  }
}
