// One large question, and then the answer read back before it's saved. A member and a helper go
// through the same two steps, in the same words.
import icons { Icon }
import ../../src/question { Wording }
import ./keys { BallotKeys, Headline }
import ./voice { Narrator, sentences }

// For this long after a read-back appears, nothing confirms it. An unsteady hand presses twice.
const time_to_notice = 1s

// `whose` names the member in the read-back, in case the device is signed in as someone else.
// `preface` is read aloud before the question.
pub view Ask(wording: Wording, whose: Text, preface: Text = "", on.answer: Int) {
  var chosen: Int? = none
  var problem = ""
  var may_confirm = false
  var began_too_soon = false  // Yes is clicked as a press ends, which may be well after it began.

  // The sign-in form hides the read-back, so the wait begins again when that goes.
  task time_read_back {
    restart on @chosen, Server.session_ended

    @may_confirm = false
    if @chosen is none or Server.session_ended { return }
    await next_draw()
    await sleep(time_to_notice)
    @may_confirm = true
  }

  // Left to the page, a failure would stay up even after another choice had been saved.
  action confirm(position: Int) {
    skip if running

    if not @may_confirm { return }
    @problem = ""
    await on.answer(position) catch e {
      if e.kind is :signed_out { fail e }  // The page takes that back once they've signed in.
      @problem = e.message
    }
  }

  fn go_back() {
    @chosen = none
    @problem = ""
  }

  <BallotKeys
    choices={wording.choices}
    chosen={edit @chosen}
    on.confirm={confirm(value)}
    on.back={if not confirm.running { go_back() }}
  >
    <Narrator script={sentences([@problem, script(wording, whose, preface, @chosen)])}/>
    if @chosen is some(position) {
      <Headline>
        <span class="whose">{whose}</span>
        " You chose "
        <strong class="chosen">{wording.choices[position]}</strong>
      </Headline>
      <p>"The question was: {wording.title}"</p>
      <h2>"Is that right?"</h2>
      if not @problem.is_empty() {
        <p class="note" role="alert"><strong>{@problem}</strong></p>
      }
      <div class="choices">
        <button
          class="primary"
          aria-busy={confirm.running}
          on.pointerdown={@began_too_soon = not @may_confirm}
          on.keydown={if not event.repeat { @began_too_soon = not @may_confirm }}
          on.click={
            if not @began_too_soon { confirm(position) }
            @began_too_soon = false
          }
        >
          <Icon name={icons.check}/>
          "Yes, that's right"
        </button>
        <button disabled={confirm.running} on.click={go_back()}>
          <Icon name={icons.undo_2}/>"No, go back"
        </button>
      </div>
    } else {
      <Headline>{wording.title}</Headline>
      if not wording.background.is_blank() { <p class="background">{wording.background}</p> }
      <div class="choices">
        for i, label in wording.choices key i {
          <button aria-label={label} aria-keyshortcuts="{i + 1}" on.click={@chosen = i}>
            <span class="choice-number">"{i + 1}"</span>
            <span>{label}</span>
          </button>
        }
      </div>
    }
  </BallotKeys>
}

fn script(wording: Wording, whose: Text, preface: Str, chosen: Int?) -> Text {
  choices = wording.choices
  if chosen is some(position) {
    return sentences([
      whose,
      "You chose: {choices[position]}",
      "Is that right? Press Yes, or the Enter key. To choose again, press No, or the Escape key.",
    ])
  }

  numbered = List.filled_by(choices.size, i => "Number {i + 1}: {choices[i]}")
  sentences(
    [preface, wording.title, wording.background]
      + numbered
      + ["Press your choice, or its number key."]
  )
}

// Shown in the question's place once an answer has been saved. `hint` is only read aloud.
pub view Saved(headline: Text, detail: Text, hint: Text = "", children: view()) {
  <div class="ask">
    <Narrator script={sentences([headline, detail, hint])}/>
    <Icon name={icons.circle_check_big} class="saved-mark"/>
    <Headline>{headline}</Headline>
    <p>{detail}</p>
    children()
  </div>
}
