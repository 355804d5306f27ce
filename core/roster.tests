test "an idle copy is retired by the install that replaces it" {
  var roster = Roster()
  expect roster.install(1) is none
  expect roster.install(2) == 1
  expect roster.copies == [CopyStatus { version: 2, requests: 0 }]
}

test "old copies retire in the order that their requests leave, and the newest stays" {
  var roster = Roster()
  for version in 1..=3 {
    expect roster.install(version) is none
    roster.pin_newest()
    roster.pin_newest()
  }

  expect [2, 1, 2, 3, 3].map(version => roster.unpin(version)) == [false, false, true, false, false]
  expect roster.has(1) and not roster.has(2)
  expect roster.unpin(1)
  expect roster.copies == [CopyStatus { version: 3, requests: 0 }]
}
