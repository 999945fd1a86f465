// Where the secretary writes a question, or changes a draft's words.
import editing { Draft }
import router
import ../../share/limits { max_choices }
import ../../src/question { Wording }
import ../../src/questions
import ./layout { Field, Shell }

view NewQuestionScreen() at "/questions/new" in Shell {
  var draft = Draft<Wording>.blank().preset((edit new) => {
    for _ in 0..2 { _ = new.choices.add() }
  })

  <title>"Write a question"</title>
  <h1>"Write a question"</h1>
  <form
    edits={edit @draft}
    key={1}
    on.submit={
      id = await Server.questions.add(form)
      router.replace("/questions/{id}")
    }
  >
    <WordingFields wording={edit @draft}/>
    <footer>
      <button class="primary">"Save the draft"</button>
      <button type="button" on.click={router.push("/questions")}>"Cancel"</button>
    </footer>
  </form>
}

view RewordScreen(id: Text) at "/questions/{id}/words" in Shell {
  live question = await Server.questions.one(id)
  var draft = Draft.of(@question.wording)

  <title>"Change the words"</title>
  <h1>"Change the words"</h1>
  <form
    edits={edit @draft}
    key={id}
    on.submit={
      await Server.questions.reword(id, form)
      router.replace("/questions/{id}")
    }
  >
    <WordingFields wording={edit @draft}/>
    <footer>
      <button class="primary">"Save the draft"</button>
      <button type="button" on.click={router.push("/questions/{id}")}>"Cancel"</button>
    </footer>
  </form>
}

view WordingFields(edit wording: Draft<Wording>) {
  <Field label="The question" value={edit @wording.title} required autocomplete="off"/>
  <div>
    <label>
      "Anything else to know, such as the date or the cost"
      <textarea value={edit @wording.background}></textarea>
    </label>
  </div>
  for i in 0..@wording.choices.size key i {
    <Field label="Choice {i + 1}" value={edit @wording.choices[i]} required autocomplete="off"/>
  }
  <div class="row">
    if @wording.choices.size < max_choices {
      <button type="button" on.click={_ = @wording.choices.add()}>"Add a choice"</button>
    }
    if @wording.choices.size > 2 {
      <button type="button" on.click={_ = @wording.choices.pop()}>"Remove the last choice"</button>
    }
  </div>
}
