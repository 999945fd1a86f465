// A helper's list of members to visit.
import icons { Icon }
import locale
import text_search
import ../../src/ballot { Need }
import ../../src/visits { ToAsk, Visit }
import ./layout { Shell }
import ./words

// The questions that this helper can ask the member now.
pub fn still_to_ask(visit: Visit) -> List<ToAsk> {
  visit.questions.filter(question => question.need is :first_visit | :second_visit)
}

fn has_need(visit: Visit, need: Need) -> Bool {
  visit.questions.any(question => question.need == need)
}

fn by_name(take visits: List<Visit>) -> List<Visit> {
  locale.sort_by(edit visits, visit => visit.name)
  visits
}

view VisitsScreen(edit search: Text = "") at "/visits" in Shell {
  live all = await Server.visits.list()
  live found = by_name(@all.filter(visit => text_search.contains(visit.name, @search)))
  live second = @found.filter(visit => has_need(visit, :second_visit))
  live first =
    @found.filter(visit => has_need(visit, :first_visit) and not has_need(visit, :second_visit))
  live entered = @found.filter(visit => has_need(visit, :another_helper))

  <title>"Visits"</title>
  <header>
    <h1>"Members to visit"</h1>
    <input
      type="search"
      aria-label="Find a member"
      placeholder="Find a member"
      value={edit @search}
    />
  </header>
  if @second.is_empty() and @first.is_empty() {
    <p class="empty">
      if @search.is_blank() {
        "Nobody is waiting for a visit from you. Thank you."
      } else {
        "Nobody of that name is waiting for you. The secretary can put a member down for visits."
      }
    </p>
  }
  <VisitGroup heading="Need a second visit" visits={@second}/>
  <VisitGroup heading="Need a first visit" visits={@first}/>
  if not @entered.is_empty() {
    <section>
      <h2>"Waiting for another helper"</h2>
      <p>"You've asked these members. If you made a slip, take your entry back and ask again."</p>
      <ul class="rows">
        for visit in @entered {
          for question in visit.questions if question.need is :another_helper {
            <OwnEntry visit={visit} question={question}/>
          }
        }
      </ul>
    </section>
  }
}

view VisitGroup(heading: Str, visits: List<Visit>) {
  if visits.is_empty() { return }
  <section>
    <h2>"{heading} ({visits.size})"</h2>
    <ul class="tiles">
      for visit in visits {
        to_ask = still_to_ask(visit)
        soonest = to_ask.first() else continue
        <li>
          <a href="/visits/{visit.member_id}/{soonest.id}">{visit.name}</a>
          if not visit.contact.is_blank() { <p><strong>{visit.contact}</strong></p> }
          <p>
            "{to_ask.size.with_noun("question", "questions")}, by {words.day_and_time(soonest.closes_at)}"
          </p>
        </li>
      }
    </ul>
  </section>
}

view OwnEntry(visit: Visit, question: ToAsk) {
  <li>
    <div><strong>{visit.name}</strong> <p>{question.wording.title}</p></div>
    <button
      aria-label="Take back your entry for {visit.name}: {question.wording.title}"
      on.click={await Server.visits.take_back(question.id, visit.member_id)}
    >
      "Take back"
    </button>
  </li>
}

// The part of the first screen that's for a helper.
pub view VisitsSummary() {
  live loaded = Server.visits.list()

  waiting = (@loaded else return).count(visit => not still_to_ask(visit).is_empty())

  <p class="lead">
    "{waiting.with_noun("member is", "members are")} waiting for a visit from you."
  </p>
  if waiting > 0 {
    <div class="choices">
      <a class="button" href="/visits">"See who to visit" <Icon name={icons.arrow_right}/></a>
    </div>
  }
}
