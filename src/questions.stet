// How the secretary writes a question, opens it and ends it.
import calls { Edit, Seen }
import server/backend { Now, Tx, User }
import server/jobs
import ./access
import ./question { Phase, Question, Wording }
import ./spelling
import ./state { database, State }

pub data ListedQuestion { key id: Text, wording: Wording, phase: Phase, closes_at: Moment? }

fn ListedQuestion.new(id: Str, saved: Question, now: Moment) -> ListedQuestion {
  ListedQuestion {
    id,
    wording: saved.wording,
    phase: saved.phase(now),
    closes_at: saved.closes_at(),
  }
}

const longest_vote = 24h * 366

// The newest come first.
export query list(user: User, db: State, now: Now) -> List<ListedQuestion> {
  access.all_questions(db, user).reversed().map(((id, saved)) => ListedQuestion(id, saved, now))
}

export query one(user: User, db: State, now: Now, id: Text) -> ListedQuestion {
  ListedQuestion(id, access.question_to_manage(db, user, id), now)
}

// Saves a draft, and returns its id.
export mutation add(user: User, edit db: State, edit tx: Tx, wording: Wording) -> Text {
  _ = access.permit(db, user, :organize)
  check_choices_differ(wording)
  id = tx.new_id()
  db.questions.insert(id, Question { wording })
  id
}

export mutation reword(user: User, edit db: State, id: Text, change: Edit<Wording>) -> Wording {
  wording = change.over(draft(db, user, id).wording)
  check_choices_differ(wording)
  db.questions.put(id, Question { wording })
  wording
}

// `seen` keeps a secretary from deleting or opening words that another has changed meanwhile.
export mutation delete(user: User, edit db: State, id: Text, seen: Seen<Wording>) {
  seen.check_unchanged(draft(db, user, id).wording)
  db.questions.remove(id)
}

export mutation open(
  user: User,
  edit db: State,
  edit tx: Tx,
  id: Text,
  seen: Seen<Wording>,
  closes_at: Moment,
) {
  wording = draft(db, user, id).wording
  seen.check_unchanged(wording)
  check_closing_time(closes_at, tx.now)
  db.questions.put(id, Question { wording, stage: :opened(closes_at) })
}

export mutation reschedule(user: User, edit db: State, edit tx: Tx, id: Text, closes_at: Moment) {
  wording = still_open(db, user, id, tx.now).wording
  check_closing_time(closes_at, tx.now)
  db.questions.put(id, Question { wording, stage: :opened(closes_at) })
}

export mutation close_now(user: User, edit db: State, edit tx: Tx, id: Text) {
  wording = still_open(db, user, id, tx.now).wording
  db.questions.put(id, Question { wording, stage: :closed(tx.now) })
}

// Runs until the server stops, and saves each question as closed when its time has come.
pub fn close_when_due() {
  jobs.when_due(database, db => db.questions.times(it => it.closes), save_as_closed)
}

fn save_as_closed(edit db: State, edit tx: Tx, id: Text) {
  saved = db.questions.get(id) else panic("a question that's due is there")
  if saved.stage is :opened(closes_at) and closes_at <= tx.now {
    db.questions.put(id, Question { ..saved, stage: :closed(closes_at) })
  }
}

// For a question that's called off. Its answers are never counted.
export mutation withdraw(user: User, edit db: State, edit tx: Tx, id: Text) {
  wording = still_open(db, user, id, tx.now).wording
  db.questions.put(id, Question { wording, stage: :withdrawn })
}

fn draft(db: State, user: User, id: Str) -> Question {
  saved = access.question_to_manage(db, user, id)
  if saved.stage is not :draft {
    fail calls.invalid("This question has been opened, so it's no longer a draft.")
  }

  saved
}

fn still_open(db: State, user: User, id: Str, now: Moment) -> Question {
  access.open_question(db, access.permit(db, user, :organize), id, now)
}

// Two helpers could enter the same words and still disagree, if those were there twice.
fn check_choices_differ(wording: Wording) {
  keys = Set.of(wording.choices.map(label => spelling.comparison_key(label)))
  if keys.size < wording.choices.size { fail calls.invalid("Two of the choices are the same.") }
}

fn check_closing_time(closes_at: Moment, now: Moment) {
  if closes_at <= now {
    fail calls.invalid("That time has already passed.", field: "closes_at")
  }

  if closes_at > now + longest_vote {
    fail calls.invalid("Choose a time within the next year.", field: "closes_at")
  }
}
