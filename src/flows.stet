// Traffic between zones, which are known here by their positions in a list.

import ./zones { Amount }

// A way that traffic may go.
pub data Link { origin: Size, destination: Size }

pub data Flow { link: Link, amount: Amount }
