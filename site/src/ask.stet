// One large question, and then the answer read back before it's saved. A member and a helper go
// through the same two steps, in the same words.
import icons { Icon }
import ../../src/question { Wording }
import ./keys { BallotKeys, Headline }
import ./read_back { ReadBack, first_second }
import ./voice { Narrator, sentences }

// `whose` names the member in the read-back, in case the device is signed in as someone else.
// `preface` is read aloud before the question.
pub view Ask(wording: Wording, whose: Text, preface: Text = "", on.answer: Int) {
  var chosen: Int? = none
  var problem = ""
  live pause = first_second(@chosen)

  // Left to the page, a failure would stay up even after another choice had been saved.
  action confirm(position: Int) {
    skip if running

    if not @pause.is_over { return }
    @problem = ""
    await on.answer(position) catch e {
      if e.kind is :signed_out { fail e }  // The page takes that back once they've signed in.
      @problem = e.message
    }
  }

  fn go_back() {
    @chosen = none
    @problem = ""
  }

  <BallotKeys
    choices={wording.choices}
    chosen={edit @chosen}
    on.confirm={confirm(value)}
    on.back={if not confirm.running { go_back() }}
  >
    <Narrator script={sentences([@problem, script(wording, whose, preface, @chosen)])}/>
    if @chosen is some(position) {
      <ReadBack
        wording={wording}
        position={position}
        whose={whose}
        problem={@problem}
        is_saving={confirm.running}
        pause={@pause}
        on.confirm={confirm(position)}
        on.back={go_back()}
      />
    } else {
      <Choices wording={wording} on.choose={@chosen = value}/>
    }
  </BallotKeys>
}

view Choices(wording: Wording, on.choose: Int) {
  <Headline>{wording.title}</Headline>
  if not wording.background.is_blank() { <p class="background">{wording.background}</p> }
  <div class="choices">
    for i, label in wording.choices key i {
      <button aria-label={label} aria-keyshortcuts="{i + 1}" on.click={on.choose(i)}>
        <span class="choice-number">"{i + 1}"</span>
        <span>{label}</span>
      </button>
    }
  </div>
}

fn script(wording: Wording, whose: Text, preface: Str, chosen: Int?) -> Text {
  choices = wording.choices
  if chosen is some(position) {
    return sentences([
      whose,
      "You chose: {choices[position]}",
      "Is that right? Press Yes, or the Enter key. To choose again, press No, or the Escape key.",
    ])
  }

  numbered = List.filled_by(choices.size, i => "Number {i + 1}: {choices[i]}")
  sentences(
    [preface, wording.title, wording.background]
      + numbered
      + ["Press your choice, or its number key."]
  )
}

// Shown in the question's place once an answer has been saved. `hint` is only read aloud.
pub view Saved(headline: Text, detail: Text, hint: Text = "", children: view()) {
  <div class="ask">
    <Narrator script={sentences([headline, detail, hint])}/>
    <Icon name={icons.circle_check_big} class="saved-mark"/>
    <Headline>{headline}</Headline>
    <p>{detail}</p>
    children()
  </div>
}
