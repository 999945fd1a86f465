// Every member's progress on one question.
import fields
import extra/data_table
import ../../src/ballot_box { StrayVote }
import ../../src/follow_up { MemberProgress, QuestionProgress }
import ./dialogs { AskToConfirm }
import ./names { single_spaced }
import ./progress { StartAgain, Turnout }

// A member as the table shows, sorts and searches them.
data MemberRow {
  id: Text,
  name: Text,
  standing: Text,
  helpers: Text,
  search_text: Text,  // Never drawn. It lets a search ignore the spaces in these names.
}

MemberRow is fields.Fields

fn MemberRow.new(member: MemberProgress) -> MemberRow {
  helpers = member.progress.visits.map(visit => single_spaced(visit.helper))
  MemberRow {
    id: member.id,
    name: single_spaced(member.name),
    standing: progress.describe(member.progress.standing),
    helpers: helpers.join(", then "),
    search_text: names.search_text([member.name] + helpers),
  }
}

pub view MemberTable(question: QuestionProgress, is_open: Bool) {
  live columns = [
    names.name_column("Member"),
    data_table.column("standing", "Answer"),
    data_table.column("helpers", "Helpers"),
    data_table.actions_column("Corrections", width: 230),
  ].filter(column => is_open or not column.is_actions)
  live table = data_table.table(
    question.members.map(member => MemberRow(member)),
    row => row.id,
    @columns,
    default_sort: "name",
  )

  // The vote that's being asked about, as it was when Strike out was pressed. If the member votes
  // meanwhile, the question stays up and the server says why not.
  var striking: (MemberProgress, StrayVote)? = none

  action strike_out(member_id: Text, account_id: Text) {
    queue if running

    @striking = none
    await Server.follow_up.strike_out(question.id, member_id, account_id)
  }

  <section>
    <h2>"Who has answered"</h2>
    <Turnout question={question}/>
    <data_table.Search table={@table} label="Find a member"/>
    <data_table.Table table={@table} label="Members" empty="There's nobody to show.">
      view cell(row, field) {
        if field != "actions" {
          "{@table.cell_text(row, field)}"
        } else if question.members.first_where(it => it.id == row.id) is some(member) {
          if member.progress.stray_vote is some(vote) {
            <button
              aria-label="Strike out the vote in {member.name}'s name"
              on.click={@striking = (member, vote)}
            >
              "Strike out"
            </button>
          } else if member.progress.standing is not :no_answer | :voted_themselves {
            // A member who changes their mind after a visit needs two new ones.
            <StartAgain question_id={question.id} member={member}/>
          }
        }
      }
    </data_table.Table>
    <data_table.Footer table={@table}/>
  </section>
  if @striking is some((member, vote)) {
    <AskToConfirm
      question="Strike out the vote in {member.name}'s name?"
      accept="Yes, strike it out"
      is_destructive={true}
      on.accept={strike_out(member.id, vote.account_id)}
      on.cancel={@striking = none}
    >
      "The sign-in that cast it has been taken away. "
      if vote.has_replaced_another {
        "It replaced a vote from an earlier sign-in, which will count again."
      } else {
        "Anything that helpers have entered stands."
      }
      " This can't be undone."
    </AskToConfirm>
  }
}
