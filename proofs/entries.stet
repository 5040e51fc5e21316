part of entries

proof fn fields_name_members(slots: [Slot], owner: Index, ring: Ring) {
  require are_filed(slots), rings.can_own(slots, owner, ring)
  claim every i in 0..slots.size {
    rings.is_in(slots, i, owner, ring) == belongs(slots[i], owner, ring)
  }
}

// The slots other than this one are in the same rings as before, and the free ones keep their
// links.
spec fn leaves_others(before: [Slot], after: [Slot], number: Int) -> Bool {
  after.size == before.size and every i in 0..before.size {
    i == number
      or (after[i].is_like(before[i])
        and after[i].links[family].place == before[i].links[family].place
        and after[i].links[queue].place == before[i].links[queue].place
        and after[i].links[membership].place == before[i].links[membership].place
        and (before[i].links[family].place is not none
          or after[i].links[family].next == before[i].links[family].next))
  }
}

proof fn stay_filed(before: [Slot], after: [Slot], number: Index) {
  require are_filed(before), leaves_others(before, after, number)
  require number < after.size and is_filed(after[number], number)
  claim are_filed(after)
  claim used_count(after)
    == used_count(before) + Int(before[number].kind is :free) - Int(after[number].kind is :free)
}

// Covers a change that moves a slot between rings, to get `linked`, and then sets its fields.
proof fn stay_whole(
  before: [Slot],
  linked: [Slot],
  after: [Slot],
  number: Index,
  top: Index,
  free: [Index],
) {
  require are_filed(before), is_free_stack(before, top, free), rings.are_linked(linked)
  require linked.size == before.size, leaves_others(before, after, number), number < before.size
  require every i in 0..after.size {
    after[i].heads == linked[i].heads and identical(after[i].links, linked[i].links)
  }

  require is_filed(after[number], number)
  require (before[number].kind is :free) == (after[number].kind is :free)
  require before[number].kind is not :free
    or after[number].links[family].next == before[number].links[family].next
  claim rings.are_linked(after), are_filed(after), is_free_stack(after, top, free)
  claim used_count(after) == used_count(before)

  rings.stay_linked(linked, after)
  stay_filed(before, after, number)
}

proof fn pop_free(before: [Slot], after: [Slot], top: Index, free: [Index]) {
  require are_filed(before), is_free_stack(before, top, free), leaves_others(before, after, top)
  require nobody < top < before.size and free.size > 0 and after[top].kind is not :free
  claim is_free_stack(after, before[top].links[family].next, free[..free.size - 1])
}

proof fn push_free(before: [Slot], after: [Slot], number: Index, top: Index, free: [Index]) {
  require are_filed(before), is_free_stack(before, top, free), leaves_others(before, after, number)
  require nobody < number < before.size and before[number].kind is not :free
  require after[number].kind is :free and after[number].links[family].next == top
  claim is_free_stack(after, number, free + [number])
}

pub proof fn ring_shrinks(before: [Slot], after: [Slot], owner: Index, ring: Ring, number: Index) {
  require after.size == before.size and number < before.size
  require every i in 0..before.size {
    i == number or belongs(after[i], owner, ring) == belongs(before[i], owner, ring)
  }

  require belongs(before[number], owner, ring) and not belongs(after[number], owner, ring)
  claim 0 <= ring_size(after, owner, ring) < ring_size(before, owner, ring)
}
