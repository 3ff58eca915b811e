// The park that's open, and what has been dug there.
import ../rules/parks { Park }

pub var setup = Park.opening_day.fresh_setup()
