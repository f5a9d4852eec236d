// The plans on the page, and the ways to change them.
import ./desk { Desk }
import ./figures { Figures }

pub var plans = Desk()

pub live pinned = Figures(@plans.pinned)
pub live trial = Figures(@plans.trial)
