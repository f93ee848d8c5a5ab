// The plan of the yard.
import ../rules/pieces { Piece }
import ../state/plan
import ./ground { PieceShape }
import ./shapes { Box }
import ./vehicles { Cable, ParkedBus }

// The room round the fence, in the plan's units.
const border = 10

pub view YardPlan() {
  live width = plan.yard.width + 2 * border
  live depth = plan.yard.depth + 2 * border

  <svg
    id="yard"
    viewBox="{-border} {-border} {@width} {@depth}"
    role="group"
    aria-label="Plan of the yard"
  >
    <Asphalt/>
    <Pieces pieces={plan.yard.pieces.filter(piece => piece is :lane(_))}/>
    <Pieces pieces={plan.yard.pieces.filter(piece => piece is :bay(_))}/>
    for outcome in plan.outcomes key outcome.bus.name { <Cable outcome={outcome}/> }
    for outcome in plan.outcomes key outcome.bus.name {
      if outcome.bay is some(bay) { <ParkedBus outcome={outcome} bay={bay}/> }
    }
    <Pieces pieces={plan.yard.pieces.filter(piece => piece is :post(_))}/>
  </svg>
}

// The grid's dots are a metre apart.
view Asphalt() {
  <defs>
    <pattern id="dots" x="-5" y="-5" width="10" height="10" patternUnits="userSpaceOnUse">
      <circle cx="5" cy="5" r="0.45" fill="#8494b444"/>
    </pattern>
  </defs>
  <Box area={plan.yard.fence()} class="asphalt"/>
  <Box area={plan.yard.fence()} class="grid"/>
}

view Pieces(pieces: [Piece]) {
  for piece in pieces key piece.id() { <g><PieceShape piece={piece}/></g> }
}
