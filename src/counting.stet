// A fact about counting, which the proofs of the forum's figures share.

pub proof fn same_members_same_size<T: Exact + Equal>(one: [T], other: [T]) {
  require one.all_distinct(it => it), other.all_distinct(it => it)
  require every item in one { other.has(item) }
  require every item in other { one.has(item) }
  claim one.size == other.size

  pigeonhole(one, it => it, other)
  pigeonhole(other, it => it, one)
}
