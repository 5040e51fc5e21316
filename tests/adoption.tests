// Examples of who gets the children of a process that exits.
import proctable { Exit, Table }
import ./helpers { chain }

test "the first process adopts orphans, including zombies" {
  var table = Table.new(5)
  first = table.first_process()
  grandparent = table.spawn(first)
  parent = table.spawn(grandparent)
  living = table.spawn(parent)
  finished = table.spawn(parent)
  table.exit(finished, 3)
  table.exit(parent, 0)
  expect table.parent(living) == first and table.children(first) == [grandparent, living]
  expect table.try_wait(parent, :child(finished)) fails :has_exited
  expect table.try_wait(first, :any_child) == Exit { child: finished, status: 3 }
}

test "an orphan goes to the nearest volunteer above its parent" {
  var (table, line) = chain(6)
  for i in [1, 2, 4, 5] { table.set_volunteer(line[i], true) }
  table.exit(line[4], 0)
  expect table.parent(line[5]) == line[2]

  // The adopter's own exit passes its orphans on.
  table.exit(line[2], 0)
  expect table.children(line[1]) == [line[3], line[5]] and not table.is_volunteer(line[2])
}

test "a volunteer that withdraws keeps those it has adopted, and gets no more" {
  var (table, line) = chain(5)
  table.set_volunteer(line[1], true)
  table.exit(line[2], 0)
  table.set_volunteer(line[1], false)
  table.exit(line[3], 0)
  expect table.parent(line[3]) == line[1] and table.parent(line[4]) == line[0]
}

test "an ancestor that an adoption skipped is no longer an ancestor" {
  var (table, line) = chain(5)
  table.exit(line[2], 0)
  table.set_volunteer(line[1], true)
  table.exit(line[3], 0)
  expect table.parent(line[4]) == line[0]
}

test "a volunteer's offer passes to neither its child nor the next holder of its number" {
  var table = Table.new(4)
  first = table.first_process()
  volunteer = table.spawn(first)
  table.set_volunteer(volunteer, true)
  expect table.is_volunteer(volunteer) and not table.is_volunteer(table.spawn(volunteer))
  table.exit(volunteer, 0)
  _ = table.try_wait(first, :child(volunteer))
  later = table.spawn(first)
  expect later.number == volunteer.number and not table.is_volunteer(later)
}

test "an adopter that was found earlier isn't used once the volunteers have changed" {
  var (table, line) = chain(9)
  table.set_volunteer(line[1], true)
  table.exit(line[7], 0)
  expect table.parent(line[8]) == line[1]

  table.set_volunteer(line[3], true)
  table.exit(line[6], 0)
  expect table.parent(line[7]) == line[3]

  if each(true, false) { table.exit(line[3], 0) } else { table.set_volunteer(line[3], false) }
  table.exit(line[5], 0)
  expect table.parent(line[6]) == line[1]
}

test "when a group that holds a volunteer is ended, the orphans go to the next one above" {
  var table = Table.new(8)
  u = table.spawn(table.first_process())
  table.set_volunteer(u, true)
  v = table.spawn(u)
  table.set_volunteer(v, true)
  m = table.spawn(v)
  x = table.spawn(m)
  expect [u, v, m, x].map(process => process.number) == [2, 3, 4, 5]
  group = table.found_group(m)
  table.join_group(v, group)

  table.end_group(group, 9)
  expect table.children(u) == [x] and table.zombies(u) == [v, m]
}
