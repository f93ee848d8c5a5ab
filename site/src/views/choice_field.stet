// The field in which a bus's bay or post is chosen.

// `number` is what the planner left in the field, and none is "Any". If another tab removes that
// piece, the choice is lost, but its number is remembered in case Undo brings it back.
pub type Choice { number: Int?, is_lost: Bool = false }

pub fn Choice.new(number: Int?) -> Choice { Choice { number } }

// What the field shows, and Save keeps.
pub fn Choice.in_force(self) -> Int? {
  if @is_lost { none } else { @number }
}

// Only the saved bus can bring a choice back, so a new piece that has the same name doesn't get it.
fn Choice.follow(edit self, offered: [Offered], saved: Int?) {
  number = @number else return
  if not offered.any(piece => piece.number == number) { @is_lost = true }
  if saved == some(number) { @is_lost = false }
}

// A bay or a post that's in the yard.
pub data Offered { key number: Int, name: Text }

// `saved` is the choice of the bus that Save would overwrite.
pub view ChoiceField(label: Str, edit choice: Choice, offered: [Offered], saved: Int?) {
  task follow_the_depot {
    restart on offered, saved

    @choice.follow(offered, saved)
  }

  <label>
    {label}
    <select value={@choice.in_force()} on.change={@choice = Choice(value)}>
      <option value="">"Any"</option>
      for piece in offered.sorted_by(it => it.number) {
        <option value={piece.number}>{piece.name}</option>
      }
    </select>
  </label>
}
