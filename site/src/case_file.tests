import ./rules/helpers { gross, signed }
import ./rules/people { Person }

test "an older case opens with nothing joined or marked, and no booking limit" {
  older = `{"items":[{"steps":[{"id":1,"kind":"seizure","weighed":{"amount":"5","error":""}}]}]}`
  expect read(older) is some(case)
    and case.people.joined.is_empty()
    and case.booking_limit == ""
    and not case.items[0].steps[0].is_weighed_gross()
}

test "a file can mark any weight gross but what a test used up" {
  var case = example()
  case.items[1].steps[1].left = gross("1")
  expect read(write(case)) == case
  case.items[1].steps[1].used = gross("1")
  expect read(write(case)) is none
}

// These were all different names before pasted text was read as it looks.
const spellings = ["P. O’Neil", "P. O'Neil", "Ann\u{a0}Lee", "Ann Lee", "Bo", "Cy", "Di"]

test "every saved join holds, and lists nobody twice, though some of its names now match" (
  numbers: [u8; 7],
) {
  var case = Case { items: [] }
  for number in 0..3 {
    indexes = List.filled_by(7, index => index).filter(index => numbers[index] % 4 == number)
    names = indexes.map(index => Text(spellings[index]))
    if names.size > 1 { case.people.joined.push(Person { names }) }
  }

  people = read(write(case))?.people else panic("an older case opens")
  for person in case.people.joined {
    for name in person.names { expect people.are_one(signed(person.names[0]), signed(name)) }
  }

  listed = people.joined.flat_map(person => person.names)
  for name in listed {
    expect listed.count(other => signed(name).has_same_name(signed(other))) == 1
  }
}
