// How far a browser has been through a deal.
import json { Json }
import ./rival { Plan }

// A deal is seen as soon as its first card is turned.
pub type Past = unseen | seen | finished(Plan)
pub Past is Json { is_saved = true }

// What's known once `later` has happened too.
pub fn Past.followed_by(self, later: Past) -> Past {
  // Nothing makes a deal unseen again, or unfinished.
  claim (result is :unseen) == (self is :unseen and later is :unseen)
  claim if later is :finished(_) {
    result == later
  } else if self is :finished(_) {
    result == self
  } else {
    result is not :finished(_)
  }

  if self is :unseen or later is :finished(_) { later } else { self }
}
