expect Selvedges.read("8") == Selvedges { left: 8, right: 8 }
expect Selvedges.read("0,12") == Selvedges { left: 0, right: 12 }

test "any other form is refused" {
  text =
    each("", ",", "1,", ",1", "1,2,3", "-1", "1,-1", "+1", " 1", "1, 2", "1.5", "1_0", "0x1", "two")
  expect Selvedges.read(text) is none
}

expect Selvedges.read("1,99999999999999999999") is none
expect Selvedges { left: 3, right: 1 }.leave_a_body(5)
expect not Selvedges { left: 3, right: 1 }.leave_a_body(4)

test "a shaft that both selvedges use is counted once" {
  draft = Draft { threading: [0, 1, 0, 2, 3, 4, 1], models: [0, 1, 3, 4, 5] }
  expect Selvedges { left: 3, right: 2 }.shafts(draft) == [0, 1, 4]
  expect no_selvedges.shafts(draft) == []
}
