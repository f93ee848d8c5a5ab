// The depot that's open, and the night that follows from it.
import ../rules/night { Night }
import ../rules/outcomes { outcomes_of, totals_of }
import ../rules/reach { Reach }
import ../rules/samples { Sample }

pub var depot = Sample.riverside.depot()

pub live yard = @depot.yard
pub live reach = Reach(@yard)
pub live night = Night(@depot, @reach)
pub live outcomes = outcomes_of(@night, @reach)
pub live totals = totals_of(@outcomes)
