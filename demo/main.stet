// An editor whose plug-ins each need all of their shortcuts, or are of no use.

import multikey { Changes, Id, MultiKeyMap, Step }

// The keys are shortcuts, and the values are the plug-ins' names.
type Shortcuts = MultiKeyMap<Text, Text>

fn main() {
  var shortcuts = Shortcuts.new()
  search = install(edit shortcuts, "Search", ["ctrl+f", "ctrl+g"], 2)
  _ = install(edit shortcuts, "Go to line", ["ctrl+g"], 1)
  emacs = install(edit shortcuts, "Emacs keys", ["ctrl+b", "ctrl+f"], 3)
  press(shortcuts, "ctrl+g")

  uninstall(edit shortcuts, emacs)
  press(shortcuts, "ctrl+g")
  press(shortcuts, "ctrl+b")

  rebind(edit shortcuts, search, ["ctrl+f", "f3"])
  upgrade(edit shortcuts, search, "Search 2", ["ctrl+f", "ctrl+g"])

  remap(edit shortcuts, "ctrl+g", "ctrl+l")
  press(shortcuts, "ctrl+l")
  press(shortcuts, "ctrl+g")
}

fn install(edit shortcuts: Shortcuts, name: Str, keys: [Text], priority: Int) -> Id {
  Console.print("Install {name}")
  added = shortcuts.add(keys, priority, name)
  if not shortcuts.is_active(added.id) { print_waiting(shortcuts, added.id) }
  print_changes(shortcuts, added.changes)
  added.id
}

fn uninstall(edit shortcuts: Shortcuts, id: Id) {
  removed = shortcuts.remove(id) else return
  Console.print("Uninstall {removed.value}")
  print_changes(shortcuts, removed.changes)
}

fn rebind(edit shortcuts: Shortcuts, id: Id, keys: [Text]) {
  changes = shortcuts.amend(id, keys) else return
  Console.print("Rebind {name_of(shortcuts, id)}")
  print_changes(shortcuts, changes)
}

// Replaces a plug-in with another, and first warns of those that this will turn off.
fn upgrade(edit shortcuts: Shortcuts, id: Id, name: Str, keys: [Text]) {
  priority = shortcuts.priority_of(id) else return
  Console.print("Upgrade {name_of(shortcuts, id)} to {name}")
  steps: List<Step<Text, Text>> = [:remove(id), :add(keys, priority, name)]
  for loser in shortcuts.preview(steps).displaced {
    Console.print("  This will turn off {name_of(shortcuts, loser)}")
  }

  applied = shortcuts.apply(steps)
  print_changes(shortcuts, applied.changes)
}

// Moves a shortcut in every plug-in that wants it, including those that are off.
fn remap(edit shortcuts: Shortcuts, old_key: Str, new_key: Str) {
  Console.print("Remap {old_key} to {new_key}")
  changes = shortcuts.rename(old_key, new_key)
  print_changes(shortcuts, changes)
}

fn press(shortcuts: Shortcuts, key: Str) {
  Console.print("{key} runs {shortcuts.get(key) else "nothing"}")
}

fn print_changes(shortcuts: Shortcuts, changes: Changes) {
  for id in changes.displaced { print_waiting(shortcuts, id) }
  for id in changes.rekeyed {
    Console.print("  {name_of(shortcuts, id)} has new shortcuts")
  }

  for id in changes.activated { Console.print("  {name_of(shortcuts, id)} is on") }
}

fn print_waiting(shortcuts: Shortcuts, id: Id) {
  blockers = shortcuts.blockers(id) else panic("the map just returned this id")
  reasons = blockers.map(blocker => "{name_of(shortcuts, blocker.holder)} has {blocker.key}")
  Console.print("  {name_of(shortcuts, id)} is off, since {reasons.join(" and ")}")
}

fn name_of(shortcuts: Shortcuts, id: Id) -> Str {
  shortcuts.value_of(id) else panic("the map just returned this id")
}
