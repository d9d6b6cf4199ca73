type Step = add(u8) | remove(u8)

test "a set of four words behaves like a Set" (steps: List<Step>) {
  var set = empty(4), model = Set<Size>()
  for step in steps {
    match step {
      :add(member) => {
        add(edit set, member)
        model.add(member)
      }
      :remove(member) => {
        remove(edit set, member)
        model.swap_remove(member)
      }
    }
  }

  expect list(set) == model.keys().sorted()
  expect lowest(set) == model.keys().min()
  expect is_empty(set) == model.is_empty()
  for member in 0..256 { expect has(set, member) == model.has(member) }
}

fn set_of(members: [u8]) -> List<u64> {
  var set = empty(4)
  for member in members { add(edit set, member) }
  set
}

test "two sets are compared and subtracted as Sets are" (ours: List<u8>, theirs: List<u8>) {
  left = Set.of(ours).difference(Set.of(theirs)).keys()
  var set = set_of(ours)
  expect is_subset(set, set_of(theirs)) == left.is_empty()
  expect is_subset(set, set_of(ours + theirs))
  subtract(edit set, set_of(theirs))
  expect set == set_of(left)
}

test width_for {
  0  => 1
  64 => 1
  65 => 2
}
