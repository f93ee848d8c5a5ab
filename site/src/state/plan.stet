// The depot that's open, and the night that follows from it.
import storage
import extra/undo
import ../rules/depot { Depot }
import ../rules/limits { SiteKilowatts }
import ../rules/night { Night }
import ../rules/outcomes { do_limits_cost, draw_by_minute, outcomes_of, totals_of }
import ../rules/pieces { Piece }
import ../rules/reach { Reach }
import ../rules/samples { Sample }
import ../rules/yard { Yard }
import ./drag

// No step is forgotten, since Undo is the only way back to a depot that has been replaced.
var history = undo.History<Depot>.new(max_steps: Size.largest())

// Earlier versions of the page saved here. It's only read, and stands in until the first change.
live old_slot = storage.slot("depot", Sample.riverside.depot())

// Only `:unsent` outlasts a browser that's killed. Undo would erase what another tab has done, so
// its changes end the history.
live slot =
  storage.slot("depot", @old_slot.value, area: :unsent, on.outside_change: @history.clear())

pub live saved = @slot.value
pub live yard = with_piece(@saved.yard, drag.piece_in_hand)
pub live reach = Reach(@yard)
pub live shown = Depot { ..@saved, yard: @yard }

// This is none if a search proposed a bay or a route that breaks a rule.
pub live night: Night? = some(Night(@shown, @reach)) catch _ { none }
pub live is_refused = @night is none
pub live stations = @night?.stations else []
pub live draw = draw_by_minute(@stations)
pub live peak_kw = @draw.max() else 0
pub live outcomes = if @night is some(night) { outcomes_of(night, @reach) } else { [] }
pub live totals = totals_of(@outcomes)
pub live may_do_better = do_limits_cost(@outcomes) or (@night is some(night) and not night.is_best)
pub live is_unreadable = @slot.is_unreadable or (@slot.found is none and @old_slot.is_unreadable)
pub live can_undo = @history.can_undo()
pub live can_redo = @history.can_redo()

fn with_piece(take base: Yard, piece: Piece?) -> Yard {
  var changed = base
  if piece is some(tried) {
    changed.put(tried) catch _ { return changed }
  }

  changed
}

// Makes one step that can be undone. If the change fails, nothing happens.
pub fn change<E>(make_change: fn(edit Depot) fails E) fails E {
  var depot = copy @saved
  make_change(edit depot)
  if depot == @saved { return }
  @history.record(@saved)
  @slot.set(depot)
}

pub fn set_site_limit(kw: SiteKilowatts?) { change(depot => depot.limits.site_kw = kw) }

pub fn undo_step() {
  var depot = copy @saved
  if @history.undo(edit depot) { @slot.set(depot) }
}

pub fn redo_step() {
  var depot = copy @saved
  if @history.redo(edit depot) { @slot.set(depot) }
}
