// Why a swap can't be made, and how a member is told.
import ./produce { max_swaps }

pub type Refusal =
  | no_box
  | nothing_to_swap
  | listed_twice
  | terms_changed(name: Text)
  | not_on_table(name: Text, left: Int)
  | not_in_box(name: Text, left: Int)
  | too_few_points(short: Int)

pub fn why_not(refusal: Refusal) -> Text {
  match refusal {
    :no_box => "You don't have a box that week."
    :nothing_to_swap => "Choose something to give or take."
    :listed_twice => "A swap can only list each vegetable once."
    :terms_changed(name) => "The farm has just changed {name}, so please take another look."
    :not_on_table(name, 0) => "The table has run out of {name}."
    :not_on_table(name, left) => "The table has only {left} × {name} left."
    :not_in_box(name, 0) => "Your box has no {name}."
    :not_in_box(name, left) => "Your box has only {left} × {name}."
    :too_few_points(short) => "You need to give up {short.with_noun("more point", "more points")}."
  }
}

pub fn why_not_undo(refusal: Refusal) -> Text {
  match refusal {
    :not_on_table(name, _) => "The table no longer has all the {name} that you gave."
    :not_in_box(name, _) => "You've since given away the {name} that you took."
    :too_few_points(_) => "You've since spent the points that it gave you."
    else => why_not(refusal)
  }
}

pub const no_swaps_left: Text = "You've made {max_swaps} swaps, which is the most for one box."
