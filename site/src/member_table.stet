// Every member's progress on one question.
import fields
import extra/data_table
import ../../src/follow_up { MemberProgress, QuestionProgress }
import ./progress { StartAgain, Turnout }

data MemberRow { id: Text, name: Text, standing: Text, helpers: Text }
MemberRow is fields.Fields

fn MemberRow.new(member: MemberProgress) -> MemberRow {
  MemberRow {
    id: member.id,
    name: member.name,
    standing: progress.describe(member.progress.standing),
    helpers: member.progress.visits.map(visit => visit.helper).join(", then "),
  }
}

pub view MemberTable(question: QuestionProgress, is_open: Bool) {
  live columns = [
    data_table.column("name", "Member"),
    data_table.column("standing", "Answer"),
    data_table.column("helpers", "Helpers"),
    data_table.actions_column("Visits", width: 230),
  ].filter(column => is_open or not column.is_actions)
  live table = data_table.table(
    question.members.map(member => MemberRow(member)),
    row => row.id,
    @columns,
    default_sort: "name",
  )

  <section>
    <h2>"Who has answered"</h2>
    <Turnout question={question}/>
    <data_table.Search table={@table} label="Find a member"/>
    <data_table.Table table={@table} label="Members" empty="There's nobody to show.">
      view cell(row, field) {
        if field != "actions" {
          "{@table.cell_text(row, field)}"
        } else if restartable(question, row.id) is some(member) {
          <StartAgain question_id={question.id} member={member}/>
        }
      }
    </data_table.Table>
    <data_table.Footer table={@table}/>
  </section>
}

// A member who changes their mind after a visit needs two new ones.
fn restartable(question: QuestionProgress, id: Str) -> MemberProgress? {
  member = try question.members.first_where(it => it.id == id)
  if member.progress.standing is :no_answer | :voted_themselves { none } else { member }
}
