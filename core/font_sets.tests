type Step = add(u8) | remove(u8)

test "a set of four words behaves like a Set" (steps: List<Step>) {
  var fonts = empty(4), model = Set<Size>()
  for step in steps {
    match step {
      :add(font) => {
        add(edit fonts, font)
        model.add(font)
      }
      :remove(font) => {
        remove(edit fonts, font)
        model.swap_remove(font)
      }
    }
  }

  expect list(fonts) == model.keys().sorted()
  expect most_preferred(fonts) == model.keys().min()
  expect is_empty(fonts) == model.is_empty()
  for font in 0..256 { expect has(fonts, font) == model.has(font) }
}

fn set_of(members: [u8]) -> List<u64> {
  var fonts = empty(4)
  for font in members { add(edit fonts, font) }
  fonts
}

test "two sets are compared and subtracted as Sets are" (ours: List<u8>, theirs: List<u8>) {
  left = Set.of(ours).difference(Set.of(theirs)).keys()
  var fonts = set_of(ours)
  expect is_subset(fonts, set_of(theirs)) == left.is_empty()
  expect is_subset(fonts, set_of(ours + theirs))
  subtract(edit fonts, set_of(theirs))
  expect fonts == set_of(left)
}

test width_for {
  0  => 1
  64 => 1
  65 => 2
}
