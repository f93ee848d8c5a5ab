// The buttons that add pieces, and the strip of fields for whichever one is selected.
import icons { Icon }
import ../rules/cable { length_of }
import ../rules/fleet { Body }
import ../rules/moves { moved, position_of }
import ../rules/pieces { Bay, Lane, Piece, Post, max_side, min_lane_side }
import ../rules/placing { new_bay, new_lane, new_post }
import ../rules/yard { min_yard_side }
import ../state/adviser
import ../state/commands
import ../state/editor
import ../state/plan
import ../state/selection
import ./fields { ChargerFields, LengthField }
import ./words

pub view AddButtons() {
  <div class="buttons">
    <AddButton name="Bay" like={new_bay(:rigid)}/>
    <AddButton name="Long bay" like={new_bay(:articulated)}/>
    <AddButton name="Post" like={new_post(adviser.charger)}/>
    <AddButton name="Lane" like={new_lane}/>
  </div>
}

view AddButton(name: Str, like: Piece) {
  <button class="small" aria-label="Add {name.lower_ascii()}" on.click={editor.add(like)}>
    <Icon name={icons.plus}/>{name}
  </button>
}

pub view Inspector() {
  <div id="inspector" class="strip" tabindex="-1">
    match selection.selected {
      some(piece) => <PieceFields key={piece.id()} piece={piece}/>
      none => <YardFields/>
    }
  </div>
}

view YardFields() {
  yard = plan.yard

  <hgroup><h2>"The yard"</h2><p>"Drag a bay, a post or a lane to move it."</p></hgroup>
  <LengthField
    label="Width"
    length={yard.width}
    least={min_yard_side}
    most={max_side}
    on.change={editor.resize_yard(value, yard.depth)}
  />
  <LengthField
    label="Depth"
    length={yard.depth}
    least={min_yard_side}
    most={max_side}
    on.change={editor.resize_yard(yard.width, value)}
  />
}

view PieceFields(piece: Piece) {
  at = position_of(piece)

  <hgroup><h2>{piece.name()}</h2><p>{use_of(piece)}</p></hgroup>
  match piece {
    :bay(bay) => <BayFields bay={bay}/>
    :post(post) => <ChargerFields
      charger={post.charger}
      on.change={editor.put(:post(Post { ..post, charger: value }))}
    />
    :lane(lane) => <LaneFields lane={lane}/>
  }
  <LengthField
    label="From left"
    length={at.x}
    least={0}
    most={plan.yard.width}
    on.change={editor.put(moved(piece, value - at.x, 0))}
  />
  <LengthField
    label="From top"
    length={at.y}
    least={0}
    most={plan.yard.depth}
    on.change={editor.put(moved(piece, 0, value - at.y))}
  />
  <div class="buttons">
    if piece is not :post(_) {
      <CommandButton label="Turn" command={:turn}><Icon name={icons.rotate_cw}/></CommandButton>
    }
    <CommandButton label="Duplicate" command={:duplicate}>
      <Icon name={icons.copy_plus}/>
    </CommandButton>
    <CommandButton label="Remove" command={:remove}><Icon name={icons.trash_2}/></CommandButton>
  </div>
}

view BayFields(bay: Bay) {
  <label class="compact wide">
    "Takes up to"
    <select value={bay.body} on.change={editor.put(:bay(Bay { ..bay, body: value }))}>
      for body in Body.all { <option value={body.name}>{body.label}</option> }
    </select>
  </label>
}

view LaneFields(lane: Lane) {
  <LengthField
    label="Width"
    length={lane.width}
    least={min_lane_side}
    most={max_side}
    on.change={editor.put(:lane(Lane { ..lane, width: value }))}
  />
  <LengthField
    label="Depth"
    length={lane.depth}
    least={min_lane_side}
    most={max_side}
    on.change={editor.put(:lane(Lane { ..lane, depth: value }))}
  />
}

pub view CommandButton(label: Str, command: commands.Action, children: view(), ...button) {
  <button
    class="ghost icon"
    aria-label={label}
    data-tip={label}
    on.click={commands.run(command)}
    ...
  >
    children()
  </button>
}

// What the night makes of this piece.
fn use_of(piece: Piece) -> Text {
  match piece {
    :bay(bay) => {
      outcome = plan.outcomes.first_where(it => it.bay == some(bay)) else return "Empty tonight"
      supply = outcome.supply else return "{outcome.bus.name}, with no cable"
      "{outcome.bus.name}, on {words.metres(length_of(supply.route))} of cable from {supply.post.name()}"
    }
    :post(post) => {
      served = plan.outcomes.count(it => it.supply?.post.number == some(post.number))
      "Serves {words.buses(served)}, and reaches the blue dots"
    }
    :lane(_) => "No cable may cross it"
  }
}
