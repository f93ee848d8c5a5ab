// A bus's bay or post by name, with a pin if the planner chose it.
import icons { Icon }

pub view Place(name: Str, is_chosen: Bool) {
  if is_chosen {
    <span class="pinned" data-tip="You chose {name}">{name}<Pin/></span>
  } else {
    {name}
  }
}

pub view Pin() {
  <span class="mark" role="img" aria-label="(chosen)"><Icon name={icons.pin}/></span>
}
