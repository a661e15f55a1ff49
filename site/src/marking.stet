// Which commission the map is marking.
import ./play
import ./rules/commissions { Commission }

// The one under the mouse comes before the one that has the focus.
var pointed: Commission? = none
var focused: Commission? = none
pub live marked = if @pointed is none { @focused } else { @pointed }

pub fn point_at(commission: Commission?) { @pointed = commission }

// A mouse that's resting on one commission doesn't stop the keyboard from choosing another.
pub fn focus_on(commission: Commission) {
  @pointed = none
  @focused = commission
}

pub fn drop_focus() { @focused = none }

// A commission that goes with its game isn't told that the pointer or the focus has left it.
live offered = play.current.commissions()

task forget_old_commissions {
  restart on @offered

  @pointed = none
  @focused = none
}
