type Member = Index where 2 <= it <= 6
type Step = push(Member) | remove(Member) | pop | rotate

test "a ring behaves like a list" (steps: List<Step>) {
  var slots = List.filled(7, Slot {}), model = List<Index>()
  for step in steps {
    match step {
      :push(member) => if not model.has(member) {
        model.push(member)
        push_back(edit slots, 1, :zombies, member)
      }
      :remove(member) => if model.find(member) is some(at) {
        remove(edit slots, 1, :zombies, model.remove(at))
      }
      :pop => {
        expect pop_front(edit slots, 1, :zombies) == model.first()
        if not model.is_empty() { _ = model.remove(0) }
      }
      :rotate => if model.pop() is some(member) {
        model.insert(0, member)
        rotate(edit slots, 1, :zombies)
      }
    }

    expect members(slots, 1, :zombies) == model and members(slots, 1, :children) == []
    for at, member in model {
      expect after(slots, 1, :zombies, member) == (model.get(at + 1) else nobody)
    }
  }
}
