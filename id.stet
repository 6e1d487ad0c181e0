// An entry's id is also its rank, so two entries can be compared without looking either one up.

// Ids sort strongest first: `a < b` means that a has the higher priority, or has the same one and
// is older. The priority is stored inverted so that the fields' own order gives that.
pub type Id { inverted_priority: Int, pub readonly serial: Size }

Id is Ordered

Id is Shown {
  fn text(self) -> Text { "#{@serial}" }
}

// Unlike negation, this inversion can't overflow.
pub fn make_id(priority: Int, serial: Size) -> Id {
  Id { inverted_priority: -1 - priority, serial }
}

pub fn Id.priority(self) -> Int { -1 - @inverted_priority }

// Whether each id outranks all that come after it, so that none is listed twice.
pub spec fn is_ranked(ids: [Id]) -> Bool {
  every j in 0..ids.size {
    every i in 0..j { ids[i] < ids[j] }
  }
}
