// Where the secretary gives each member two helpers.
import fields
import extra/data_table
import ../../share/limits { places_each }
import ../../src/plan { Helper }
import ../../src/rounds { ListedMember }
import ./hand_over { HandOver, describe_outcome }
import ./layout { Shell }
import ./names { by_name }
import ./plan_parts { ChooseHelper, MissedCall, describe_load, has_free_place, has_helper }

view RoundsScreen() at "/rounds" in Shell {
  live members = await Server.rounds.list()
  live helpers = await Server.rounds.helpers()
  live in_order = by_name(@helpers, it => it.name)

  <title>"Rounds"</title>
  <hgroup>
    <h1>"Rounds"</h1>
    <p>
      "{@members.size.with_noun("member", "members")}, {@members.count(member => has_free_place(member.plan))} with a free place"
    </p>
  </hgroup>
  <HelperList helpers={@in_order} members={@members}/>
  <PlaceTable helpers={@in_order} members={@members}/>
}

view HelperList(helpers: List<Helper>, members: List<ListedMember>) {
  var ticked = Set<Text>()
  var still_in_need: Int? = none
  var handing: Helper? = none
  var outcome: Text? = none

  action share_out() {
    skip if running

    @still_in_need = none
    helper_ids = helpers.map(helper => helper.id).filter(id => @ticked.has(id))
    @still_in_need = await Server.rounds.share_out(helper_ids)
  }

  // This outlives the dialog, so that a refusal is still shown.
  action hand_round_over(from: Helper, to: Helper) {
    queue if running

    @handing = none
    @outcome = none
    @outcome = describe_outcome(from, to, await Server.rounds.hand_over(from.id, to.id))
  }

  <section>
    <h2>"Helpers"</h2>
    // The button that was pressed has gone by now, so a screen reader or a magnifier comes here.
    if @outcome is some(outcome) { <p class="note" tabindex="-1" autofocus>{outcome}</p> }
    if helpers.is_empty() {
      <p class="empty">"There are no helpers yet. You can invite some under People."</p>
    } else {
      <form on.submit={share_out()}>
        <p>
          "Tick the helpers who can take more. Share out fills the free places, and moves nobody."
        </p>
        <ul class="rows helpers">
          for helper in helpers {
            <li>
              <div>
                <label>
                  <input
                    type="checkbox"
                    checked={@ticked.has(helper.id)}
                    on.change={
                      if checked { @ticked.add(helper.id) } else { @ticked.swap_remove(helper.id) }
                    }
                  />
                  {helper.name}
                </label>
              </div>
              <p>{describe_load(helper, members)}</p>
              <a href="/rounds/{helper.id}">"{helper.name}'s sheet"</a>
              if members.any(member => has_helper(member.plan, helper.id)) {
                <button
                  type="button"
                  aria-label="Hand over {helper.name}'s round"
                  on.click={@handing = helper}
                >
                  "Hand over"
                </button>
              }
            </li>
          }
        </ul>
        <footer>
          <button class="primary">"Share out"</button>
          <p role="status">
            // Once a place has been filled or freed since, the number may no longer be true.
            if @still_in_need is some(count)
                and count == members.count(it => has_free_place(it.plan)) {
              "{count.with_noun("member still needs", "members still need")} a helper."
            }
          </p>
        </footer>
      </form>
    }
  </section>
  if @handing is some(from) {
    <HandOver
      from={from}
      helpers={helpers}
      members={members}
      on.accept={hand_round_over(from, value)}
      on.cancel={@handing = none}
    />
  }
}

// A member as the table searches them.
data PlaceRow {
  id: Text,
  name: Text,
  helpers: Text,
  search_text: Text,  // Never drawn. It lets a search ignore the spaces in these names.
}

PlaceRow is fields.Fields

fn PlaceRow.new(member: ListedMember) -> PlaceRow {
  PlaceRow {
    id: member.id,
    name: member.name,
    helpers: member.plan.helpers.map(helper => helper.name).join(", "),
    search_text: names.search_text([member.name] + member.plan.helpers.map(helper => helper.name)),
  }
}

fn free_places_first(take members: List<ListedMember>) -> List<ListedMember> {
  by_name(members, it => it.name).sorted_by(member => not has_free_place(member.plan))
}

view PlaceTable(helpers: List<Helper>, members: List<ListedMember>) {
  live columns = [
    names.name_column("Member", sortable: false),
    data_table.column("helpers", "Helpers", sortable: false),
  ]
  live table = data_table.table(
    free_places_first(members).map(member => PlaceRow(member)),
    row => row.id,
    @columns,
  )
  var filling: ListedMember? = none

  // This outlives the dialog, so that a refusal is still shown.
  action fill(member_id: Text, helper_id: Text) {
    queue if running

    @filling = none
    await Server.rounds.fill(member_id, helper_id)
  }

  <section class="places">
    <h2>"Members"</h2>
    <data_table.Search table={@table} label="Find someone"/>
    <data_table.Table table={@table} label="Places" empty="Nobody needs a helper just now.">
      view cell(row, field) {
        member = members.first_where(it => it.id == row.id) else return
        if field == "name" {
          <strong>{member.name}</strong>
          <MissedCall plan={member.plan}/>
        } else {
          <Places member={member} on.fill={@filling = member}/>
        }
      }
    </data_table.Table>
    <data_table.Footer table={@table}/>
  </section>
  if @filling is some(member) {
    <ChooseHelper
      question="Who will visit {member.name}?"
      offered={helpers.filter(it => it.id != member.id and not has_helper(member.plan, it.id))}
      members={members}
      on.choose={fill(member.id, value.id)}
      on.cancel={@filling = none}
    />
  }
}

view Places(member: ListedMember, on.fill) {
  <ul class="rows">
    for helper in by_name(member.plan.helpers, it => it.name) {
      <li>
        <span>{helper.name}</span>
        <button
          aria-label="Remove {helper.name} from {member.name}'s helpers"
          on.click={await Server.rounds.free(member.id, helper.id)}
        >
          "Remove"
        </button>
      </li>
    }
    for place in member.plan.helpers.size..places_each {
      <li>
        <span>"Nobody yet"</span>
        <button aria-label="Choose helper {place + 1} for {member.name}" on.click={on.fill()}>
          "Choose"
        </button>
      </li>
    }
  </ul>
}
