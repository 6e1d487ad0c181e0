// Names an entry. Its serial is the number of entries that were added before it, so ids sort oldest
// first.
pub type Id { pub readonly serial: Size }

Id is Ordered

Id is Shown {
  fn text(self) -> Text { "#{@serial}" }
}

pub fn make_id(serial: Size) -> Id { Id { serial } }
