// The latest audio, in the forms that each search for a note needs.

import ./intake { History }
import ./wave { Wave }

pub data Sound {
  history: read History,
  // How well it repeats, with nothing canceled.
  whole: read Wave,
  // The room's share of its power.
  noise: F64,
}
