// Has the prover show that no lookup or sum in the package can fail. The `must` line covers every
// module that this program imports.
//
// That line can't go in multikey.stet. These proofs need the package's claims, which a user's
// release doesn't apply to its guards, so every such release would be rejected.

must only panic explicitly

import ../multikey { MultiKeyMap }

fn main() {
  var map = MultiKeyMap<Int, Int>.new()
  id = map.add([0], 0, 0).id
  _ = map.blockers(id)
  _ = map.remove(id)
}
