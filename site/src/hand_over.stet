// Asks the secretary who is to take over a helper's round, and then whether they're sure.
import ../../src/plan { Helper }
import ../../src/rounds { HandedOver, ListedMember }
import ./dialogs { AskToConfirm }
import ./plan_parts { ChooseHelper, describe_load, has_helper }

// The question stays up even if either helper stops being one meanwhile, so that the server can say
// why not. Its numbers follow any change.
pub view HandOver(
  from: Helper,
  helpers: List<Helper>,
  members: List<ListedMember>,
  on.accept: Helper,
  on.cancel,
) {
  var chosen: Helper? = none

  if @chosen is some(to) {
    left_free = members.count(
      it => has_helper(it.plan, from.id) and (it.id == to.id or has_helper(it.plan, to.id))
    )
    <AskToConfirm
      question="Hand {from.name}'s {describe_load(from, members)} over to {to.name}?"
      accept="Yes, hand over"
      on.accept={on.accept(to)}
      on.cancel={on.cancel()}
    >
      if left_free > 0 {
        "{left_free.with_noun("member", "members")} will be left with a free place, since {to.name} can't be both of a member's helpers, or their own helper. "
      }
      "{from.name} will still be a helper."
    </AskToConfirm>
  } else {
    <ChooseHelper
      question="Who will take over {from.name}'s round?"
      offered={helpers.filter(it => it.id != from.id)}
      members={members}
      on.choose={@chosen = value}
      on.cancel={on.cancel()}
    />
  }
}

pub fn describe_outcome(from: Helper, to: Helper, handed: HandedOver) -> Text {
  gain = "{to.name} has taken over {handed.gained.with_noun("member", "members")} from {from.name}."
  if handed.left_free == 0 { return gain }
  "{gain} {handed.left_free.with_noun("member is", "members are")} left with a free place."
}
