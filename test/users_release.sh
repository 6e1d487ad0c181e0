#!/bin/sh
# Releases programs that add the package, as its users do, and checks what they print.
#
# The package's own checks can't stand in for this, since a user's release has its own types, and
# applies different rules to the package's claims, guards and loops.
set -eu

package=$PWD
work=$(mktemp -d)
trap 'rm -rf "$work"' EXIT
cd "$work"

stet new app tool empty
cd app
stet add "$package" local/multikey

# The comment after each Console.print in src/main.stet is the line that it should print.
release_and_compare() {
  sed -n 's|^ *Console\.print(.*) *// ||p' src/main.stet > ../expected
  test -s ../expected
  stet release
  out/main > ../printed
  diff ../expected ../printed
}

# A proof that's found for these types may not be found for the next user's. So a program that has
# no claims of its own mustn't need any.
release_and_check() {
  release_and_compare
  if ! grep -q '^claims: .* not proved here, because they all belong to packages' out/main.report
  then
    echo "The release had to prove the package's claims. Has a pub fn got a proved require?"
    exit 1
  fi
}

# Any claim of the program's own, even an unrelated one, has its release prove the package's too.
release_with_a_claim() {
  cat >> src/main.stet <<'PROGRAM'

fn minutes_in(hours: u8) -> Int {
  claim result >= 0

  Int(hours) * 60
}
PROGRAM
  sed -i 's/^fn main() {$/&\n  Console.print("{minutes_in(2)}")  \/\/ 120/' src/main.stet
  release_and_compare
  grep -q 'Stet proved [0-9]* claims' out/main.report
}

echo "README.md's example"
sed -n '/^```stet$/,/^```$/p' "$package/README.md" | grep -v '^```' > src/main.stet
release_and_check

echo "A program with types of its own"
cat > src/main.stet <<'PROGRAM'
import local/multikey { MultiKeyMap, Step }

type Resource = room(Text) | projector
data Slot { resource: Resource, hour: u8 }

// This can't be copied or compared.
unique type Ticket { owner: Text }

fn main() {
  var slots = MultiKeyMap<Slot, Ticket>.new()
  hall = Slot { resource: :room("hall"), hour: 9 }
  projector = Slot { resource: :projector, hour: 9 }
  talk = slots.add([hall, projector], 1, Ticket { owner: "Ann" }).id
  exam = slots.add([hall], 2, Ticket { owner: "Bo" }).id
  Console.print("{slots.blockers(talk)?.size else 0} of {slots.size()}")  // 1 of 2
  Console.print(slots.remove(exam)?.value.owner else "nobody")            // Bo
  Console.print(slots.get(projector)?.owner else "nobody")                // Ann

  steps: List<Step<Slot, Ticket>> = [:remove(talk), :add([hall], 0, Ticket { owner: "Cy" })]
  Console.print("{slots.amend(talk, [hall])?.rekeyed else []}")  // [#0]
  Console.print("{slots.preview(steps).activated.size}")         // 1
  Console.print(slots.apply(steps).removed[0].value.owner)       // Ann
  _ = slots.apply([:add([], 0, Ticket { owner: "Di" }), :remove(talk)]) catch refusal {
    Console.print("{refusal.step} {refusal.values[0].owner}")  // 1 Di
  }

  Console.print("{slots.rename(hall, projector).rekeyed}")  // [#2]

  var tiles = MultiKeyMap<(Int, Int), F64>.new()
  rug = tiles.add([(0, 0), (0, 1)], 1, 2.5).id
  _ = tiles.remove(tiles.add([(0, 1)], 2, 0.5).id)
  _ = tiles.rename((0, 1), (1, 0))
  Console.print("{tiles.ids() == [rug]} {tiles.get((0, 0)) else 0.0}")  // true 2.5
}
PROGRAM
release_and_check

echo "A program with types and a claim of its own"
release_with_a_claim

echo "A program with a claim of its own, that renames a record of a size"
cat > src/main.stet <<'PROGRAM'
import local/multikey { MultiKeyMap }

data RoomId { number: Size }

fn main() {
  var bookings = MultiKeyMap<RoomId, Int>.new()
  (hall, lab) = (RoomId { number: 1 }, RoomId { number: 2 })
  _ = bookings.add([hall], 1, 120)
  Console.print("{bookings.rename(hall, lab).rekeyed}")  // [#0]
}
PROGRAM
release_with_a_claim

echo "A program that has only one key so far"
cat > src/main.stet <<'PROGRAM'
import local/multikey { MultiKeyMap }

type Resource = projector

fn main() {
  var bookings = MultiKeyMap<Resource, Text>.new()
  _ = bookings.add([:projector], 1, "film")
  talk = bookings.add([:projector], 2, "talk").id
  Console.print(bookings.get(:projector) else "free")  // talk
  _ = bookings.remove(talk)
  Console.print(bookings.get(:projector) else "free")  // film
  Console.print("{bookings.preview([:add([:projector], 3, "exam")]).displaced}")  // [#0]
  exam = bookings.apply([:add([:projector], 3, "exam")]).ids[0]
  Console.print("{bookings.amend(exam, priority: 0)?.activated else []}")  // [#0]
  Console.print("{bookings.rename(:projector, :projector).rekeyed}")       // []
}
PROGRAM
release_and_check

echo "A program that makes every call, and has to be proved to end"
cat > src/main.stet <<'PROGRAM'
must terminate
must only panic explicitly

import local/multikey { MultiKeyMap }

fn main() {
  var map = MultiKeyMap<Text, Text>.new()
  talk = map.add(["room"], 1, "talk").id
  Console.print("{map.get("room") else "free"} {map.value_of(talk) else "gone"}")  // talk talk
  Console.print("{map.has(talk)} {map.is_active(talk)}")                           // true true
  Console.print("{map.priority_of(talk) else 0}")                                  // 1
  Console.print("{map.ids()} {map.size()} {map.holder("room") == talk}")           // [#0] 1 true
  Console.print("{map.keys_of(talk) else []} {map.blockers(talk) == []}")          // ["room"] true
  Console.print("{map.amend(talk, ["hall"], 2)?.rekeyed else []}")                 // [#0]
  Console.print("{map.preview([:amend(talk, ["lab"], none)]).rekeyed}")            // [#0]
  Console.print("{map.apply([:add(["lab"], 0, "exam")]).ids}")                     // [#1]
  Console.print("{map.rename("hall", "lab").displaced}")                           // [#1]
  Console.print(map.remove(talk)?.value else "gone")                               // talk
}
PROGRAM
release_and_check
