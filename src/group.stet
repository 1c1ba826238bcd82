// A small set of things, with a bit for each, since a search goes through thousands of them.

pub const capacity = 128

// It is two words, and not an i128, so that what the bits mean can be proved.
pub type Group { low: u64, high: u64 }

pub spec fn Group.has(self, thing: Int) -> Bool {
  opaque
  has_bit(@low, thing) or has_bit(@high, thing - 64)
}

pub spec fn Group.is_within(self, whole: Group) -> Bool {
  every thing in 0..capacity {
    if @has(thing) { whole.has(thing) }
  }
}

pub fn Group.empty() -> Group {
  claim every thing in 0..capacity { not result.has(thing) }

  Group { low: 0, high: 0 }
}

pub fn Group.only(thing: Size) -> Group {
  require thing < capacity
  claim every other in 0..capacity { result.has(other) == (other == thing) }

  if thing < 64 {
    Group { low: u64(1) << thing, high: 0 }
  } else {
    Group { low: 0, high: u64(1) << (thing - 64) }
  }
}

pub fn Group.of(things: [Size]) -> Group {
  claim every thing in 0..capacity { result.has(thing) == things.has(thing) }

  var group = Group.empty()
  for thing in things { group = group.union(Group.only(thing)) }

  group
}

pub fn Group.is_empty(self) -> Bool {
  claim result == every thing in 0..capacity { not @has(thing) }

  @low == 0 and @high == 0
}

pub fn Group.contains(self, thing: Size) -> Bool {
  require thing < capacity
  claim result == @has(thing)

  ((if thing < 64 { @low >> thing } else { @high >> (thing - 64) }) & 1) == 1
}

pub fn Group.union(self, other: Group) -> Group {
  claim every thing in 0..capacity { result.has(thing) == (@has(thing) or other.has(thing)) }

  Group { low: @low | other.low, high: @high | other.high }
}

pub fn Group.without(self, other: Group) -> Group {
  claim every thing in 0..capacity { result.has(thing) == (@has(thing) and not other.has(thing)) }

  Group { low: @low & ~other.low, high: @high & ~other.high }
}

// Each of the other's things joins the group, or leaves if it was in it.
pub fn Group.toggled(self, other: Group) -> Group {
  claim every thing in 0..capacity { result.has(thing) == (@has(thing) != other.has(thing)) }

  Group { low: @low ^ other.low, high: @high ^ other.high }
}

pub fn Group.others(self) -> Group {
  claim every thing in 0..capacity { result.has(thing) == not @has(thing) }

  Group { low: ~@low, high: ~@high }
}

pub fn Group.size(self) -> Int { @low.count_ones() + @high.count_ones() }

// How many unbroken rows of things it has.
pub fn Group.runs(self) -> Int {
  @without(Group { low: @low <<% 1, high: (@high <<% 1) | (@low >> 63) }).size()
}
