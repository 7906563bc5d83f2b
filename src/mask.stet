// A set of small numbers, such as the minutes of an hour.

pub type Member = Int where 0 <= it < 60

pub data Mask { bits: u64 = 0 }

pub fn Mask.of(members: [Member]) -> Mask {
  var mask = Mask {}
  for member in members { mask.add(member) }

  mask
}

pub fn Mask.span(first: Member, last: Member) -> Mask {
  Mask { bits: (u64(2) << last) - (u64(1) << first) }
}

pub fn Mask.has(self, member: Member) -> Bool { ((@bits >> member) & 1) == 1 }

pub fn Mask.add(edit self, member: Member) { @bits |= u64(1) << member }

pub fn Mask.union(self, other: Mask) -> Mask { Mask { bits: @bits | other.bits } }

pub fn Mask.meets(self, other: Mask) -> Bool { (@bits & other.bits) != 0 }

pub fn Mask.is_empty(self) -> Bool { @bits == 0 }

pub fn Mask.count(self) -> Int { @bits.count_ones() }

pub fn Mask.list(self) -> List<Member> {
  var members = List<Member>()
  for member in 0..60 {
    if @has(member) { members.push(member) }
  }

  members
}

pub fn Mask.halves(self) -> List<Mask> {
  members = @list()
  [Mask.of(members[..members.size / 2]), Mask.of(members[members.size / 2..])]
}

expect Mask.span(2, 4) == Mask.of([4, 2, 3]) and Mask.span(0, 59).count() == 60
expect Mask.of([59, 0]).list() == [0, 59]
