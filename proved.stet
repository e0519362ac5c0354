// Gathers the laws, which are claims about a series of calls, so that they're proved together with
// the package. Users can't import this file or those.

// This covers all that the imports below lead to, including wakeup.stet and tournament.stet. In
// either of those, it would make each release of firmware prove their guards again, and fail if it
// couldn't.
must only panic explicitly

import ./laws/fewest
import ./laws/firing
import ./laws/handles
import ./laws/ranges
import ./laws/slack
import ./laws/undo
