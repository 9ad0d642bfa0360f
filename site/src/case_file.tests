import ./rules/helpers { gross }

test "an older case opens with nothing joined or marked, and no booking limit" {
  older = `{"items":[{"steps":[{"id":1,"kind":"seizure","weighed":{"amount":"5","error":""}}]}]}`
  expect read(older) is some(case)
    and case.people.joined.is_empty()
    and case.booking_limit == ""
    and not case.items[0].steps[0].is_weighed_gross()
}

test "a file can mark any weight gross but what a test used up" {
  var case = example()
  case.items[1].steps[1].left = gross("1")
  expect read(write(case)) == case
  case.items[1].steps[1].used = gross("1")
  expect read(write(case)) is none
}
