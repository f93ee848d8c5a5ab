// The pieces of the yard, as they look from above.
import ../rules/pieces { Bay, Lane, Piece, Post }
import ./shapes { Box, centered_on }

pub view PieceShape(piece: Piece) {
  match piece {
    :bay(bay) => <BayShape bay={bay}/>
    :post(post) => <PostShape post={post}/>
    :lane(lane) => <LaneShape lane={lane}/>
  }
}

view BayShape(bay: Bay) {
  <Box area={bay.area()} class="paint"/>
  <g transform={centered_on(bay.area())}>
    <path class="arrow" d="M-6 -20L0 -27L6 -20" transform="rotate({bay.heading.degrees})"/>
    <text class="bay-number">"{bay.number}"</text>
  </g>
}

view LaneShape(lane: Lane) {
  area = lane.area()
  middle = area.middle()

  <Box area={area} class="tarmac"/>
  if lane.width >= lane.depth {
    <path class="center-line" d="M{area.left} {middle.y}H{area.right}"/>
  } else {
    <path class="center-line" d="M{middle.x} {area.top}V{area.bottom}"/>
  }
}

// A post is drawn larger than it is, so that it can be read and picked up.
view PostShape(post: Post) {
  <g transform="translate({post.x} {post.y})">
    <circle class="glow" r="12"/>
    <rect class="cabinet" x="-7" y="-7" width="14" height="14" rx="3.5"/>
    <text class="letter">{post.letter()}</text>
  </g>
}
