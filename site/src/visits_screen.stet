// A helper's list of members to visit.
import icons { Icon }
import ../../share/need { Need }
import ../../src/account
import ../../src/rounds
import ../../src/visits { ToAsk, Visit }
import ./layout { Shell }
import ./names { by_name, single_spaced }
import ./plan_parts { MissedCall, has_free_place, has_helper, names_of }
import ./words

// The questions that this helper can ask the member now.
pub fn still_to_ask(visit: Visit) -> List<ToAsk> {
  visit.questions.filter(question => question.need.is_due())
}

fn has_need(visit: Visit, need: Need) -> Bool {
  visit.questions.any(question => question.need == need)
}

// The headings on a helper's list.
table Group    | heading: Str {
  own_round    | "Your round"
  free_place   | "Need a helper"
  other_rounds | "On other rounds"
}

fn group_of(visit: Visit, helper_id: Str) -> Group? {
  if still_to_ask(visit).is_empty() { return none }
  if has_helper(visit.plan, helper_id) { return :own_round }
  if has_free_place(visit.plan) { :free_place } else { :other_rounds }
}

// Who belongs under each heading.
spec fn belongs_in(group: Group, visit: Visit, helper_id: Text) -> Bool {
  is_due = any asked in visit.questions {
    asked.need is :first_visit or asked.need is :second_visit
  }

  is_theirs = any helper in visit.plan.helpers { helper.id == helper_id }
  is_due and match group {
    :own_round => is_theirs
    :free_place => not is_theirs and visit.plan.helpers.size < 2
    :other_rounds => not is_theirs and visit.plan.helpers.size >= 2
  }
}

fn Group.members(self, visits: [Visit], helper_id: Str) -> List<Visit> {
  claim is_permutation(result, visits.filter(visit => belongs_in(self, visit, helper_id)))

  in_calling_order(visits.filter(visit => group_of(visit, helper_id) == self))
}

// The soonest closing time comes first, and then it goes by name. But each missed call puts that
// member last.
pub fn in_calling_order(take visits: List<Visit>) -> List<Visit> {
  by_name(visits, it => it.name).sorted_by(
    visit => (
      visit.plan.not_at_home?.at else Moment.epoch(),
      still_to_ask(visit).first()?.closes_at else Moment.epoch(),
    )
  )
}

view VisitsScreen(edit search: Text = "") at "/visits" in Shell {
  live me = await Server.account.me()
  live all = await Server.visits.list()
  live found = @all.filter(visit => names.is_found_by(visit.name, @search))
  live entered = by_name(@found.filter(visit => has_need(visit, :another_helper)), it => it.name)

  <title>"Visits"</title>
  <header>
    <h1>"Members to visit"</h1>
    <input
      type="search"
      aria-label="Find a member"
      placeholder="Find a member"
      value={edit @search}
    />
  </header>
  <p><a class="button" href="/rounds/{@me.id}"><Icon name={icons.printer}/>"Print my round"</a></p>
  if @found.all(visit => still_to_ask(visit).is_empty()) {
    <p class="empty">
      if single_spaced(@search).is_empty() {
        "Nobody is waiting for a visit from you. Thank you."
      } else {
        "Nobody of that name is waiting for you. The secretary can put a member down for visits."
      }
    </p>
  }
  for group in Group.all key group {
    <VisitGroup group={group} visits={group.members(@found, @me.id)} helper_id={@me.id}/>
  }
  if not @entered.is_empty() {
    <section>
      <h2>"Waiting for another helper"</h2>
      <p>"You've asked these members. If you made a slip, take your entry back and ask again."</p>
      <ul class="rows">
        for visit in @entered {
          for question in visit.questions if question.need is :another_helper {
            <OwnEntry visit={visit} question={question}/>
          }
        }
      </ul>
    </section>
  }
}

view VisitGroup(group: Group, visits: List<Visit>, helper_id: Text) {
  if visits.is_empty() { return }
  <section>
    <h2>"{group.heading} ({visits.size})"</h2>
    <ul class="tiles">
      for visit in visits {
        to_ask = still_to_ask(visit)
        soonest = to_ask.first() else continue
        <li>
          <a href="/visits/{visit.member_id}/{soonest.id}">{visit.name}</a>
          if not visit.contact.is_blank() { <p><strong>{visit.contact}</strong></p> }
          <p>{describe_turn(to_ask)}</p>
          <p>
            "{to_ask.size.with_noun("question", "questions")}, by {words.day_and_time(soonest.closes_at)}"
          </p>
          <p>{describe_helpers(visit)}</p>
          <MissedCall plan={visit.plan}/>
          <div class="row">
            <button
              aria-label="Not at home: {visit.name}"
              on.click={await Server.visits.not_at_home(visit.member_id)}
            >
              "Not at home"
            </button>
            if group is :own_round {
              <button
                aria-label="Hand back {visit.name}"
                on.click={await Server.rounds.free(visit.member_id, helper_id)}
              >
                "Hand back"
              </button>
            } else if group is :free_place {
              <button
                aria-label="I'll visit {visit.name}"
                on.click={await Server.rounds.fill(visit.member_id, helper_id)}
              >
                "I'll visit"
              </button>
            }
          </div>
        </li>
      }
    </ul>
  </section>
}

fn describe_turn(to_ask: [ToAsk]) -> Text {
  seconds = to_ask.count(question => question.need is :second_visit)
  if seconds == 0 { return "First visit" }
  if seconds == to_ask.size { return "Second visit" }
  "Second visit for {seconds.with_noun("question", "questions")}, and first for {to_ask.size - seconds}"
}

fn describe_helpers(visit: Visit) -> Text {
  match visit.plan.helpers.size {
    0 => "No helpers yet"
    1 => "Helper: {names_of(visit.plan.helpers)}"
    else => "Helpers: {names_of(visit.plan.helpers)}"
  }
}

view OwnEntry(visit: Visit, question: ToAsk) {
  <li>
    <div><strong>{visit.name}</strong> <p>{question.wording.title}</p></div>
    <button
      aria-label="Take back your entry for {visit.name}: {question.wording.title}"
      on.click={await Server.visits.take_back(question.id, visit.member_id)}
    >
      "Take back"
    </button>
  </li>
}

// The part of the first screen that's for a helper.
pub view VisitsSummary(helper_id: Text) {
  live loaded = Server.visits.list()

  visits = @loaded else return

  <dl class="figures">
    for group in [Group.own_round, Group.free_place] key group {
      <div><dt>{group.heading}</dt><dd>"{group.members(visits, helper_id).size}"</dd></div>
    }
  </dl>
  if visits.any(visit => not still_to_ask(visit).is_empty()) {
    <div class="choices">
      <a class="button" href="/visits">"See who to visit" <Icon name={icons.arrow_right}/></a>
    </div>
  }
}
