#!/bin/sh
# Releases programs that add the package, as its users do, and checks what they print.
#
# The package's own checks can't stand in for this, since a user's release has its own types, and
# applies different rules to the package's claims, guards and loops.
set -eu

package=$PWD
work=$(mktemp -d)
trap 'rm -rf "$work"' EXIT
cd "$work"

stet new app tool empty
cd app
stet add "$package" local/multikey

# The comment after each Console.print in src/main.stet is the line that it should print.
release_and_check() {
  sed -n 's|^ *Console\.print(.*) *// ||p' src/main.stet > ../expected
  test -s ../expected
  stet release
  out/main > ../printed
  diff ../expected ../printed

  # A proof that's found for these types may not be for the next user's, so none may be needed.
  if ! grep -q '^claims: .* not proved here, because they all belong to packages' out/main.report
  then
    echo "The release had to prove the package's claims. Has a pub fn got a proved require?"
    exit 1
  fi
}

echo "README.md's example"
sed -n '/^```stet$/,/^```$/p' "$package/README.md" | grep -v '^```' > src/main.stet
release_and_check

echo "A program with types of its own"
cat > src/main.stet <<'PROGRAM'
import local/multikey { MultiKeyMap }

type Resource = room(Text) | projector
data Slot { resource: Resource, hour: u8 }

// This can't be copied or compared.
unique type Ticket { owner: Text }

fn main() {
  var slots = MultiKeyMap<Slot, Ticket>.new()
  hall = Slot { resource: :room("hall"), hour: 9 }
  projector = Slot { resource: :projector, hour: 9 }
  talk = slots.add([hall, projector], 1, Ticket { owner: "Ann" }).id
  exam = slots.add([hall], 2, Ticket { owner: "Bo" }).id
  Console.print("{slots.blockers(talk)?.size else 0} of {slots.size()}")  // 1 of 2
  Console.print(slots.remove(exam)?.value.owner else "nobody")            // Bo
  Console.print(slots.get(projector)?.owner else "nobody")                // Ann

  var tiles = MultiKeyMap<(Int, Int), F64>.new()
  rug = tiles.add([(0, 0), (0, 1)], 1, 2.5).id
  _ = tiles.remove(tiles.add([(0, 1)], 2, 0.5).id)
  Console.print("{tiles.ids() == [rug]} {tiles.get((0, 0)) else 0.0}")  // true 2.5
}
PROGRAM
release_and_check

echo "A program that has only one key so far"
cat > src/main.stet <<'PROGRAM'
import local/multikey { MultiKeyMap }

type Resource = projector

fn main() {
  var bookings = MultiKeyMap<Resource, Text>.new()
  _ = bookings.add([:projector], 1, "film")
  talk = bookings.add([:projector], 2, "talk").id
  Console.print(bookings.get(:projector) else "free")  // talk
  _ = bookings.remove(talk)
  Console.print(bookings.get(:projector) else "free")  // film
}
PROGRAM
release_and_check

echo "A program that has to be proved to end"
cat > src/main.stet <<'PROGRAM'
must terminate

import local/multikey { MultiKeyMap }

fn main() {
  var bookings = MultiKeyMap<Text, Text>.new()
  _ = bookings.add(["room"], 1, "talk")
  Console.print(bookings.get("room") else "free")  // talk
}
PROGRAM
release_and_check
