test "a removed handle's id is used again, but the handle isn't" {
  var roster = Roster()
  first = roster.add()
  second = roster.add()
  roster.remove(first)
  expect not roster.has(first) and roster.has(second)

  third = roster.add()
  expect third.id == first.id and roster.holder_of(first.id) == third
  expect not roster.has(first) and roster.has(third) and third.serial > second.serial
}

test "there are never more ids than the most handles that were in use at once" (steps: List<u8?>) {
  var roster = Roster(), in_use = List<Anchor>(), most = 0
  for step in steps {
    if step is some(pick) and in_use.size > 0 {
      roster.remove(in_use.swap_remove(Int(pick) % in_use.size))
    } else {
      in_use.push(roster.add())
    }

    most = max(most, in_use.size)
    expect roster.serials.size == most and in_use.all(anchor => roster.has(anchor))
  }
}
