#!/bin/sh
# Releases three programs for each of many types of key: one that renames a key, one that makes every
# kind of change, and one that claims what a rename does. Each has a claim of its own, so its release
# proves the package's again.
#
# Run this from the package's folder after any change to a proof. It takes about half a minute for
# each type. To try just some, pass their names.
set -eu

package=$PWD
only=" $* "
work=$(mktemp -d)
trap 'rm -rf "$work"' EXIT
cd "$work"

stet new app tool empty > /dev/null
cd app
stet add "$package" local/multikey > /dev/null 2>&1
failed=""

# Takes the type's declarations, two keys, the rest of main and what that should print.
release() {
  cat > src/main.stet <<PROGRAM
import local/multikey

$1

fn minutes_in(hours: u8) -> Int {
  claim result >= 0

  Int(hours) * 60
}

fn main() {
  first: Room = $2
  second: Room = $3
  var map = multikey.MultiKeyMap<Room, Int>.new()
  id = map.add([first], 1, minutes_in(2)).id
  Console.print("{map.rename(first, second).rekeyed}")
$4
}
PROGRAM
  stet release > ../log 2>&1 && test "$(out/main)" = "$5"
}

every_change='
  _ = map.amend(id, [first], 2)
  _ = map.preview([:amend(id, [second], none)])
  _ = map.apply([:add([second], 0, 0)])
  _ = map.blockers(id)
  _ = map.ids()
  _ = map.remove(id)'

rename_with_a_claim='
  move(edit map, id, second, first)
}

fn move(edit map: multikey.MultiKeyMap<Room, Int>, id: multikey.Id, from: Room, to: Room) {
  claim if (old map).needs(id, from) { map.needs(id, to) and (from == to or not map.needs(id, from)) }

  _ = map.rename(from, to)'

# Takes a name, the declaration of Room, two keys, and what the rename reports if that isn't [#0].
try_key() {
  case "$only" in "  " | *" $1 "*) ;; *) return ;; esac
  for rest in "  _ = id" "$every_change" "$rename_with_a_claim"; do
    if ! release "$2" "$3" "$4" "$rest" "${5:-[#0]}"; then
      echo "$1: FAILED"
      grep -v '^[0-9]* s: ' ../log | head -n 8 | cut -c 1-400
      failed="$failed $1"
      return
    fi
  done

  echo "$1: released"
}

try_key ranged_record 'type Number = Int where 1 <= it <= 999
data Room { number: Number }' 'Room { number: 1 }' 'Room { number: 2 }'
try_key size_record 'data Room { number: Size }' 'Room { number: 1 }' 'Room { number: 2 }'
try_key name_record 'type Name = Text where 1 <= it.size <= 80
data Room { name: Name }' 'Room { name: "hall" }' 'Room { name: "lab" }'
try_key checked_text 'type Room = distinct Text where it.size > 0' 'Room("hall")' 'Room("lab")'
try_key checked_int 'type Room = distinct Int where it >= 1' 'Room(1)' 'Room(2)'
try_key size_pair 'type Room = (Size, Size)' '(1, 1)' '(1, 2)'
try_key id 'type Room = multikey.Id

fn id_after(count: Int) -> Room {
  var rooms = multikey.MultiKeyMap<Int, ()>.new()
  for _ in 0..count { _ = rooms.add([], 0, ()) }
  rooms.add([], 0, ()).id
}' 'id_after(0)' 'id_after(1)'
try_key empty 'type Room = ()' '()' '()' '[]'
try_key two_sizes 'data Room { number: Size, hour: Size }' \
  'Room { number: 1, hour: 9 }' 'Room { number: 2, hour: 9 }'
try_key checked_record 'data Room { from: Int, to: Int } where from < to' \
  'Room { from: 1, to: 2 }' 'Room { from: 2, to: 3 }'
try_key bool 'type Room = Bool' 'false' 'true'
try_key byte 'type Room = u8' '1' '2'
try_key char 'type Room = Char' "'a'" "'b'"
try_key size 'type Room = Size' '1' '2'
try_key text 'type Room = Text' '"hall"' '"lab"'
try_key optional 'type Room = Size?' 'none' '2'
try_key list 'type Room = List<u8>' '[1]' '[2]'
try_key array 'type Room = [u8; 2]' '[1, 1]' '[1, 2]'
try_key cases 'type Room = hall | lab' ':hall' ':lab'
try_key variant 'type Room = numbered(Size) | named(Text)' ':numbered(1)' ':named("lab")'
try_key moment 'type Room = Moment' 'Moment.from_ms(1)' 'Moment.from_ms(2)'

if [ -n "$failed" ]; then
  echo "These can't be released:$failed"
  exit 1
fi
