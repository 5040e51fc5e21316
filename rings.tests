type Member = Index where 2 <= it <= 6
type Step = push(Member) | remove(Member) | pop

test "a ring behaves like a list" (steps: List<Step>) {
  var slots = List.filled(7, Slot {}), plain = List<Index>()
  for step in steps {
    match step {
      :push(member) => if not plain.has(member) {
        plain.push(member)
        push_back(edit slots, 1, :zombies, member)
      }
      :remove(member) => if plain.find(member) is some(at) {
        remove(edit slots, 1, :zombies, plain.remove(at))
      }
      :pop => {
        expect pop_front(edit slots, 1, :zombies) == plain.first()
        if not plain.is_empty() { _ = plain.remove(0) }
      }
    }

    expect members(slots, 1, :zombies) == plain and members(slots, 1, :children) == []
    for at, member in plain {
      expect after(slots, 1, :zombies, member) == (plain.get(at + 1) else nobody)
    }
  }
}
