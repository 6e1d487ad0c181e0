// What the worked examples have in common. Their keys and values are texts.

import multikey { Blocker, Id, MultiKeyMap }

pub fn new_map() -> MultiKeyMap<Text, Text> { MultiKeyMap.new() }

pub fn blocker(holder: Id, key: Str) -> Blocker<Text> { Blocker { key, holder } }
