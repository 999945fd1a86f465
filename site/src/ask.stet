// One large question, and then the answer read back before it's saved. A member and a helper go
// through the same two steps, in the same words.
import icons { Icon }
import ../../src/question { Wording }

pub view Ask(wording: Wording, on.answer: Int) {
  var chosen: Int? = none

  <div class="ask">
    if @chosen is some(position) {
      <Headline>"You chose " <strong class="chosen">{wording.choices[position]}</strong></Headline>
      <p>"The question was: {wording.title}"</p>
      <h2>"Is that right?"</h2>
      <div class="choices">
        <button class="primary" on.click={await on.answer(position)}>
          <Icon name={icons.check}/>
          "Yes, that's right"
        </button>
        <button on.click={@chosen = none}><Icon name={icons.undo_2}/>"No, go back"</button>
      </div>
    } else {
      <Headline>{wording.title}</Headline>
      if not wording.background.is_blank() { <p class="background">{wording.background}</p> }
      <div class="choices">
        for i, label in wording.choices key i {
          <button aria-label={label} on.click={@chosen = i}>
            <span class="choice-number">"{i + 1}"</span>
            <span>{label}</span>
          </button>
        }
      </div>
    }
  </div>
}

// Takes the focus as it appears, so that a screen reader or a magnifier starts each step here.
pub view Headline(children: view()) { <h1 tabindex="-1" autofocus>children()</h1> }

// Shown in the question's place once an answer has been saved.
pub view Saved(headline: Str, children: view()) {
  <div class="ask">
    <Icon name={icons.circle_check_big} class="saved-mark"/>
    <Headline>{headline}</Headline>
    children()
  </div>
}
