// A question that the club votes on, and when it takes answers.
import server/store
import ../share/limits { max_choices }

pub type Title = Text
  where not it.is_blank() and it.char_count() <= 120, "Ask the question in up to 120 characters."

pub type Background = Text where it.char_count() <= 400, "Keep this to 400 characters."

pub type Label = Text
  where not it.is_blank() and it.char_count() <= 60, "Enter a choice of up to 60 characters."

pub type Labels = List<Label> where 2 <= it.size <= max_choices, "Give two to six choices."

// What a member reads, or has read to them.
pub data Wording { title: Title, background: Background, choices: Labels }

// Totals wait until `closed` has been saved. The time alone won't do, since a clock can be set
// back, and a vote from just before the close may still be on its way to the disk.
pub type Stage = draft | opened(closes_at: Moment) | withdrawn | closed(at: Moment)

pub data Question { wording: Wording, stage: Stage = :draft }

pub data QuestionIndexes { closes: store.Due }

pub QuestionIndexes is store.Indexes<Text, Question> {
  fn add_keys(edit self, _id: Text, question: Question) {
    if question.stage is :opened(closes_at) { @closes.add(closes_at) }
  }
}

// Voting stops as soon as its time comes, even before that's saved, so this is worked out.
pub type Phase = draft | open | closed | withdrawn

pub fn Question.phase(self, now: Moment) -> Phase {
  // The rules and the code both call this, so only these claims would notice a mistake in it.
  claim (result is :open) == (@stage is :opened(closes_at) and now < closes_at)
  claim (result is :closed)
    == (@stage is :closed(_) or (@stage is :opened(closes_at) and now >= closes_at))
  claim (result is :draft) == (@stage is :draft)

  match @stage {
    :draft => :draft
    :opened(closes_at) => if now < closes_at { :open } else { :closed }
    :closed(_) => :closed
    :withdrawn => :withdrawn
  }
}

pub fn Question.closes_at(self) -> Moment? {
  claim every at: Moment {
    (result == at) == (@stage == :opened(at) or @stage == :closed(at))
  }

  if @stage is :opened(at) | :closed(at) { at } else { none }
}
