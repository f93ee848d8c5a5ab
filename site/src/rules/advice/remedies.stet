// What a planner could try instead, when buses are short and no post helps.
import ../outcomes { Outcome, do_limits_cost }

pub type Remedy =
  | other_choices
  | higher_limits
  | higher_limits_or_other_choices
  | more_bays
  | longer_stays
  | more_bays_and_longer_stays
  | better_post

pub fn remedy_for(outcomes: [Outcome]) -> Remedy {
  causes = outcomes.filter_map(outcome => outcome.cause)
  first_remedy(
    outcomes.any(is_held_by_a_choice),
    do_limits_cost(outcomes),
    causes.any(cause => cause is not :no_bay | :stay_too_brief),
    causes.has(:stay_too_brief),
    causes.has(:no_bay),
  )
}

// Each column is whether that keeps some bus short.
table first_remedy(choice: Bool, limits: Bool, posts: Bool, stay: Bool, bays: Bool) -> Remedy {
  true | true | _    | _    | _    => :higher_limits_or_other_choices
  true | _    | _    | _    | _    => :other_choices
  _    | true | _    | _    | _    => :higher_limits
  _    | _    | true | _    | _    => :better_post
  _    | _    | _    | true | true => :more_bays_and_longer_stays
  _    | _    | _    | true | _    => :longer_stays
  else                             => :more_bays
}

// Whether the bus is short, and what's chosen for it keeps it from any new post.
fn is_held_by_a_choice(outcome: Outcome) -> Bool {
  match outcome.cause else return false {
    :bay_too_short | :bay_shared(_) => true
    :no_bay | :stay_too_brief => false
    else => outcome.bus.chosen_post is not none
  }
}
