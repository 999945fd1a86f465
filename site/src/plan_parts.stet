// The pieces that show who is to call on a member.
import icons { Icon }
import ../../share/limits { places_each }
import ../../src/plan { Helper, Plan }
import ../../src/rounds { ListedMember }
import ./dialogs { AskToChoose }
import ./names { by_name }
import ./words

pub fn has_helper(plan: Plan, helper_id: Str) -> Bool {
  plan.helpers.any(helper => helper.id == helper_id)
}

pub fn has_free_place(plan: Plan) -> Bool { plan.helpers.size < places_each }

// As in "Hugh and Ida".
pub fn names_of(helpers: List<Helper>) -> Text {
  by_name(helpers, it => it.name).map(helper => helper.name).join(" and ")
}

pub fn describe_load(helper: Helper, members: [ListedMember]) -> Text {
  members.count(member => has_helper(member.plan, helper.id)).with_noun("member", "members")
}

pub view ChooseHelper(
  question: Text,
  offered: List<Helper>,
  members: List<ListedMember>,
  on.choose: Helper,
  on.cancel,
) {
  <AskToChoose question={question} on.cancel={on.cancel()}>
    if offered.is_empty() {
      <p>"No other helper can. You can invite one under People."</p>
    }
    <div class="choices">
      for helper in offered {
        <button on.click={on.choose(helper)}>
          "{helper.name} ({describe_load(helper, members)})"
        </button>
      }
      <button on.click={on.cancel()}>"Cancel"</button>
    </div>
  </AskToChoose>
}

pub view MissedCall(plan: Plan) {
  call = plan.not_at_home else return

  <p class="marked">
    <Icon name={icons.door_closed}/>
    "Not at home when {call.caller} called, on {words.day_and_time(call.at)}"
  </p>
}
