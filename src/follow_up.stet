// How far each member has got, for the secretary. It never has anyone's choice.
import calls { Seen }
import server/backend { Now, Tx, User }
import ./access { Viewer }
import ./ballot_box { Progress }
import ./question { Question }
import ./state { State }
import ./terms

pub data MemberProgress {
  key id: Text,
  name: Text,
  contact: Text,
  has_vote: Bool,
  wants_help: Bool,
  progress: Progress,
}

pub data QuestionProgress {
  key id: Text,
  title: Text,
  closes_at: Moment?,
  members: List<MemberProgress>,
}

export query open_questions(user: User, db: State, now: Now) -> List<QuestionProgress> {
  claim succeeds == terms.is_secretary(db, user)
  claim if succeeds {
    every id: Text {
      if terms.is_open(db, id, now) {
        any list in result { list.id == id }
      }
    }
  }

  claim if succeeds and terms.person_of(db, user) is some(viewer_id) {
    every list in result {
      terms.is_open(db, list.id, now)
        and is_complete(list, db, now)
        and is_accurate(list, db, viewer_id)
    }
  }

  // They're in the same order as the members see them.
  claim if succeeds and access.viewer(db, user) returns caller {
    result.map(list => list.id) == access.open_questions(db, caller, now).map(((id, _)) => id)
  }

  secretary = access.permit(db, user, :organize)
  access.open_questions(db, secretary, now)
    .map(((id, question)) => { progress_of(db, secretary, now, id, question) })
}

export query one(user: User, db: State, now: Now, id: Text) -> QuestionProgress {
  claim succeeds == (terms.is_secretary(db, user) and db.questions.row(id) is not none)
  claim if succeeds and terms.person_of(db, user) is some(viewer_id) {
    result.id == id and is_complete(result, db, now) and is_accurate(result, db, viewer_id)
  }

  progress_of(db, access.viewer(db, user), now, id, access.question_to_manage(db, user, id))
}

// The list of voters changes, so a question that has ended has only those who answered it.
fn progress_of(
  db: State,
  secretary: Viewer,
  now: Moment,
  question_id: Str,
  question: Question,
) -> QuestionProgress {
  proved require db.questions.row(question_id) == question
  claim succeeds == (secretary.role is :secretary)
  claim if succeeds { result.id == question_id and is_complete(result, db, now) }
  claim if succeeds { is_accurate(result, db, secretary.person_id) }

  is_open = question.phase(now) is :open
  members = access.everyone(db, secretary).filter_map(((id, member)) => {
    progress = ballot_box.progress(db, secretary, question_id, id)
    if progress.standing is :no_answer and not (is_open and member.has_vote) { return none }
    MemberProgress {
      id,
      name: member.name,
      contact: member.contact,
      has_vote: member.has_vote,
      wants_help: member.wants_help,
      progress,
    }
  })

  QuestionProgress {
    id: question_id,
    title: question.wording.title,
    closes_at: question.closes_at(),
    members,
  }
}

// The number of open questions that this sign-in of a member's has voted on.
export query open_votes(user: User, db: State, now: Now, member_id: Text, account_id: Text) -> Int {
  claim succeeds == terms.is_secretary(db, user)
  claim if succeeds and access.viewer(db, user) returns caller {
    result == access.open_questions(db, caller, now)
      .count(((id, _)) => terms.ballot_of(db, id, member_id).own?.account_id == account_id)
  }

  secretary = access.permit(db, user, :organize)
  access.open_questions(db, secretary, now)
    .count(((id, _)) => ballot_box.has_vote_from(db, secretary, id, member_id, account_id))
}

// Throws away the helpers' entries, after a disagreement or a change of mind. `seen` keeps an old
// screen from throwing away visits that have been made since.
export mutation start_again(
  user: User,
  edit db: State,
  edit tx: Tx,
  question_id: Text,
  member_id: Text,
  seen: Seen<Progress>,
) {
  claim succeeds
    == (terms.is_secretary(old db, user)
      and terms.person_of(old db, user) is some(viewer_id)
      and terms.can_start_again(old db, old tx.now, question_id, member_id)
      and ballot_box.describes(
        seen.value,
        old db,
        terms.ballot_of(old db, question_id, member_id),
        viewer_id,
      ))
  claim if succeeds { terms.is_cleared(db, old db, question_id, member_id) }

  secretary = access.viewer(db, user)
  seen.check_unchanged(ballot_box.progress(db, secretary, question_id, member_id))
  ballot_box.start_again(edit db, secretary, tx.now, question_id, member_id)
}

// For a vote that was cast in the wrong name. A sign-in that has gone can't change its vote, so
// `account_id` says just which one the secretary saw, and an old screen can't strike out a newer
// one.
export mutation strike_out(
  user: User,
  edit db: State,
  edit tx: Tx,
  question_id: Text,
  member_id: Text,
  account_id: Text,
) {
  claim succeeds
    == (terms.is_secretary(old db, user)
      and terms.can_strike_out(old db, old tx.now, question_id, member_id, account_id))
  claim if succeeds { terms.has_lost_vote(db, old db, question_id, member_id) }

  ballot_box.strike_out(
    edit db,
    access.viewer(db, user),
    tx.now,
    question_id,
    member_id,
    account_id,
  )
}

// ## What's claimed of the list

// Whether the list has everyone who belongs on it, once each, and nobody else.
pub spec fn is_complete(list: QuestionProgress, db: State, now: Moment) -> Bool {
  ids = db.people.entries().map(((id, _)) => id)
  list.members.map(member => member.id) == ids.filter(id => belongs(db, list.id, id, now))
}

// That's anyone who has voted or had a visit, and every voter while the question is open.
pub spec fn belongs(db: State, question_id: Text, person_id: Text, now: Moment) -> Bool {
  saved = terms.ballot_of(db, question_id, person_id)
  saved.own is not none
    or saved.visits is not :unvisited
    or (terms.is_open(db, question_id, now) and terms.has_vote(db, person_id))
}

// Whether each line has that member's own details, and their own ballot's progress.
pub spec fn is_accurate(list: QuestionProgress, db: State, viewer_id: Text) -> Bool {
  asked = db.questions.row(list.id) else return false
  list.title == asked.wording.title
    and list.closes_at == asked.closes_at()
    and every line in list.members {
      db.people.row(line.id) is some(member)
        and (line.name, line.contact) == (member.name, member.contact)
        and (line.has_vote, line.wants_help) == (member.has_vote, member.wants_help)
        and ballot_box.describes(
          line.progress,
          db,
          terms.ballot_of(db, list.id, line.id),
          viewer_id,
        )
    }
}
