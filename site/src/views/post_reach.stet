// What the selected post's cables reach.
import ../rules/coverage { fans_of }
import ../rules/pieces { Post }
import ../rules/routing { Ground, Spread }
import ../state/plan

pub view CoveredGround(post: Post) {
  fans = fans_of(Spread(Ground(plan.yard), post.point(), post.charger.cable_length))
  outlines =
    fans.map(fan => "M" + fan.map(((x, y)) => "{x.to_fixed(1)} {y.to_fixed(1)}").join("L") + "z")

  <path class="covered" d={outlines.join("")}/>
}

// There's a dot wherever a socket would be in reach, whichever bus is there tonight.
pub view ReachedSockets(post: Post) {
  index = plan.yard.posts().find(post) else return

  for hookup in plan.reach.by_post[index] key (hookup.bay, hookup.socket) {
    point = plan.reach.bays[hookup.bay].socket_point(hookup.socket)
    <circle class="reached" cx={point.x} cy={point.y} r="2.3"/>
  }
}
