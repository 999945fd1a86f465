// How far each member has got, for the secretary. It never has anyone's choice.
import calls { Seen }
import server/backend { Now, Tx, User }
import ./access { Viewer }
import ./ballot_box { Progress }
import ./question { Question }
import ./state { State }

pub data MemberProgress {
  key id: Text,
  name: Text,
  contact: Text,
  has_vote: Bool,
  wants_help: Bool,
  progress: Progress,
}

pub data QuestionProgress {
  key id: Text,
  title: Text,
  closes_at: Moment?,
  members: List<MemberProgress>,
}

export query open_questions(user: User, db: State, now: Now) -> List<QuestionProgress> {
  secretary = access.permit(db, user, :organize)
  access.open_questions(db, secretary, now)
    .map(((id, question)) => { progress_of(db, secretary, now, id, question) })
}

export query one(user: User, db: State, now: Now, id: Text) -> QuestionProgress {
  progress_of(db, access.viewer(db, user), now, id, access.question_to_manage(db, user, id))
}

// The list of voters changes, so a question that has ended has only those who answered it.
fn progress_of(
  db: State,
  secretary: Viewer,
  now: Moment,
  question_id: Str,
  question: Question,
) -> QuestionProgress {
  is_open = question.phase(now) is :open
  members = access.everyone(db, secretary).filter_map(((id, member)) => {
    progress = ballot_box.progress(db, secretary, question_id, id)
    if progress.standing is :no_answer and not (is_open and member.has_vote) { return none }
    MemberProgress {
      id,
      name: member.name,
      contact: member.contact,
      has_vote: member.has_vote,
      wants_help: member.wants_help,
      progress,
    }
  })

  QuestionProgress {
    id: question_id,
    title: question.wording.title,
    closes_at: question.closes_at(),
    members,
  }
}

// Throws away the helpers' entries, after a disagreement or a change of mind. `seen` keeps an old
// screen from throwing away visits that have been made since.
export mutation start_again(
  user: User,
  edit db: State,
  edit tx: Tx,
  question_id: Text,
  member_id: Text,
  seen: Seen<Progress>,
) {
  secretary = access.viewer(db, user)
  seen.check_unchanged(ballot_box.progress(db, secretary, question_id, member_id))
  ballot_box.start_again(edit db, secretary, tx.now, question_id, member_id)
}
