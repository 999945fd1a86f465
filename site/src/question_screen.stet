// One question, as the secretary opens and ends it.
import calls
import router
import widgets/dialog
import ../../src/follow_up { QuestionProgress }
import ../../src/questions { ListedQuestion }
import ../../src/results
import ./layout { Field, Shell }
import ./member_table { MemberTable }
import ./progress { count }
import ./questions_screen { timing }
import ./results_screen { Totals }

view QuestionScreen(id: Text) at "/questions/{id}" in Shell {
  live question = await Server.questions.one(id)
  live answers = await Server.follow_up.one(id)
  live outcome = await Server.results.one(id)

  <title>{@question.wording.title}</title>
  <hgroup>
    <h1>{@question.wording.title}</h1>
    <p role="status">{timing(@question)}</p>
  </hgroup>
  if not @question.wording.background.is_blank() {
    <p class="background">{@question.wording.background}</p>
  }
  if @outcome is some(closed) {
    <Totals outcome={closed}/>
  } else {
    <ol class="numbered">
      for i, label in @question.wording.choices key i { <li>{label}</li> }
    </ol>
  }
  match @question.phase {
    :draft => <DraftControls question={@question}/>
    :open => {
      <MemberTable question={@answers} is_open={true}/>
      <OpenControls id={id} warning={closing_warning(@answers)}/>
    }
    :closed => <MemberTable question={@answers} is_open={false}/>
    :withdrawn => {}
  }
}

view DraftControls(question: ListedQuestion) {
  live decision = calls.deciding_on(question.wording)

  action delete() {
    skip if running

    if await dialog.confirm("Delete this draft?", accept: "Delete it", is_destructive: true) {
      await Server.questions.delete(question.id, @decision.seen)
      router.replace("/questions")
    }
  }

  <div class="row">
    <a class="button" href="/questions/{question.id}/words">"Change the words"</a>
    <button on.click={delete()}>"Delete the draft"</button>
  </div>
  <section>
    <h2>"Ready to ask the club?"</h2>
    <p>"Leave time for two visits. Once voting opens, the words can't be changed."</p>
    <form on.submit={await Server.questions.open(question.id, @decision.seen, form)}>
      <Field label="Voting closes" name="closes_at" type="datetime-local" required/>
      <footer><button class="primary">"Open for voting"</button></footer>
    </form>
  </section>
}

fn closing_warning(answers: QuestionProgress) -> Text {
  unconfirmed = count(answers, :needs_second_visit) + count(answers, :disagreed)
  hidden = count(answers, :sealed)
  var warning = "It can't be opened again."
  if unconfirmed > 0 {
    who = unconfirmed.with_noun("member has an answer", "members have answers")
    warning.add(" {who} that two helpers haven't confirmed, which won't count.")
  }

  if hidden > 0 {
    who = hidden.with_noun("member has an answer", "members each have an answer")
    warning.add(" {who} that's hidden from you, which counts only if both helpers agreed.")
  }

  warning
}

view OpenControls(id: Text, warning: Text) {
  action close() {
    skip if running

    is_sure = await dialog.confirm("Close the voting now?", detail: warning, accept: "Close it")
    if is_sure { await Server.questions.close_now(id) }
  }

  action withdraw() {
    skip if running

    is_sure = await dialog.confirm(
      "Withdraw this question?",
      detail: "It can't be opened again, and its votes will never be counted.",
      accept: "Withdraw it",
      is_destructive: true,
    )
    if is_sure { await Server.questions.withdraw(id) }
  }

  <section>
    <h2>"When voting ends"</h2>
    <form
      on.submit={
        await Server.questions.reschedule(id, form)
        form.reset()
      }
    >
      <Field label="New closing time" name="closes_at" type="datetime-local" required/>
      <footer>
        <button>"Move it"</button>
        <button type="button" on.click={close()}>"Close now"</button>
        <button type="button" on.click={withdraw()}>"Withdraw"</button>
      </footer>
    </form>
  </section>
}
