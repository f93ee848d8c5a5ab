// A fenced yard, and the pieces that are laid out in it.
import json { Json }
import ./geometry { Rect }
import ./pieces { Bay, Lane, Piece, Post, are_in_the_way, max_side }

pub const min_yard_side = 200
pub type YardSide = Int where min_yard_side <= it <= max_side

// Why a piece can't go where it was asked to.
pub type Misplaced = outside_fence | hits(name: Text)

fn fence_of(width: YardSide, depth: YardSide) -> Rect {
  Rect { left: 0, top: 0, right: width, bottom: depth }
}

pub type Yard {
  pub readonly width: YardSide,
  pub readonly depth: YardSide,
  pub readonly pieces: List<Piece>,
}
  claim every piece in @pieces { fence_of(@width, @depth).encloses(piece.area()) }
  // allow(slow-guard): there are only 106 ids, so a longer list soon repeats one and is refused.
  claim every i, a in @pieces {
    every j, b in @pieces { i == j or (a.id() != b.id() and not are_in_the_way(a, b)) }
  }

pub Yard is Json

pub fn Yard.new(width: YardSide, depth: YardSide) -> Yard { Yard { width, depth, pieces: [] } }

pub fn Yard.fence(self) -> Rect { fence_of(@width, @depth) }

pub fn Yard.bays(self) -> List<Bay> {
  @pieces.filter_map(piece => if piece is :bay(bay) { some(bay) } else { none })
}

pub fn Yard.posts(self) -> List<Post> {
  claim every post: Post { result.has(post) == @pieces.has(:post(post)) }

  @pieces.filter_map(piece => if piece is :post(post) { some(post) } else { none })
}

pub fn Yard.lanes(self) -> List<Lane> {
  @pieces.filter_map(piece => if piece is :lane(lane) { some(lane) } else { none })
}

pub fn Yard.find(self, id: Int) -> Piece? { @pieces.first_where(piece => piece.id() == id) }

pub fn Yard.has_bay(self, number: Int) -> Bool {
  @pieces.any(piece => piece is :bay(bay) and bay.number == number)
}

pub fn Yard.has_post(self, number: Int) -> Bool {
  @pieces.any(piece => piece is :post(post) and post.number == number)
}

// A piece is never in the way of its own earlier self.
pub fn Yard.objection_to(self, piece: Piece) -> Misplaced? {
  claim (result is none)
    == (@fence().encloses(piece.area())
      and every other in @pieces { other.id() == piece.id() or not are_in_the_way(piece, other) })

  if not @fence().encloses(piece.area()) { return :outside_fence }
  for other in @pieces {
    if other.id() != piece.id() and are_in_the_way(piece, other) { return :hits(other.name()) }
  }

  none
}

// Adds a piece, or puts it in place of the one that has its id.
pub fn Yard.put(edit self, piece: Piece) {
  claim if fails { identical(self, old self) } else { @pieces.has(piece) }
  claim succeeds == (old @objection_to(piece) is none)
  claim @width == old @width and @depth == old @depth
  claim every other in old @pieces { other.id() == piece.id() or @pieces.has(other) }

  if @objection_to(piece) is some(objection) { fail objection }
  match @pieces.find_where(other => other.id() == piece.id()) {
    some(index) => @pieces[index] = piece
    none => @pieces.push(piece)
  }
}

pub fn Yard.remove(edit self, id: Int) {
  claim every piece: Piece {
    @pieces.has(piece) == (old @pieces.has(piece) and piece.id() != id)
  }

  index = @pieces.find_where(piece => piece.id() == id) else return
  _ = @pieces.remove(index)
}

// The fence can't be moved in past a piece.
pub fn Yard.resize(edit self, width: YardSide, depth: YardSide) {
  claim if fails { identical(self, old self) } else { @width == width and @depth == depth }
  claim @pieces == old @pieces

  for piece in @pieces {
    if not fence_of(width, depth).encloses(piece.area()) { fail Misplaced.hits(piece.name()) }
  }

  (@width, @depth) = (width, depth)
}
