import ./helpers { Edit, Scribble, build_signed, problems_in, scribbled, signed, spot }

test "joining A to B, and B to C, joins all three, and taking B out leaves the others joined" {
  var people = People {}
  people.join("A", "B")
  people.join("C", "b.")
  expect people.are_one(signed("A"), signed("C")) and people.names_of("C") == ["A", "B", "C"]
  people.call_by("C")
  expect people.names_of("A") == ["C", "A", "B"]
  people.take_out("B")
  expect people.names_of("A") == ["C", "A"] and not people.are_one(signed("A"), signed("B"))
  people.take_out("C")
  expect people == People {}
}

test "a name that counts as blank can't be joined, even by a file" {
  blank = each("", "Det. ???", "unk")
  var people = People {}
  people.join("Ann", blank)
  people.join(blank, "Ann")
  expect people == People {}
  people.joined = [Person { names: ["Ann", blank] }]
  expect not people.are_one(signed("Ann"), signed(blank))
}

type Name = ann | bo | cy | di | ed
type Action = join(Name, Name) | take_out(Name) | call_by(Name)

test "names are one person just if a plain numbering of people says so" (actions: List<Action>) {
  var people = People {}, numbers = [0, 1, 2, 3, 4]
  for index, action in actions {
    match action {
      :join(a, b) => {
        people.join(a.name, b.name.upper_ascii())
        (kept, gone) = (numbers[Int(a)], numbers[Int(b)])
        for edit number in numbers {
          if number == gone { number = kept }
        }
      }
      :take_out(name) => {
        people.take_out(name.name)
        numbers[Int(name)] = 5 + index
      }
      :call_by(name) => {
        people.call_by(name.name)
        expect name_key(people.names_of(name.name)[0]) == name.name
      }
    }

    for a in Name.all {
      expect Name.all.filter(b => people.are_one(signed(a.name), signed(b.name)))
        == Name.all.filter(b => numbers[Int(a)] == numbers[Int(b)])
    }
  }
}

test "a join belongs to the spelling, and doesn't follow a name that's retyped" {
  var case = build_signed([:run_test(0)])
  case.step(spot(0, 1)).keeper = signed("A. Lee")
  case.people.join("Ann", "A. Lee")
  expect problems_in(case) == []
  case.step(spot(0, 1)).keeper = signed("A. Leigh")
  expect problems_in(case) == [(spot(0, 1), :missing_handover(spot(0, 0)))]
  case.step(spot(0, 1)).keeper = signed("a lee")
  expect problems_in(case) == []
}

test "joined names have the gaps that one name would" (
  edits: List<Edit>,
  scribbles: List<Scribble>,
) {
  var joined = scribbled(edits, scribbles.map(it => Scribble { ..it, day: it.weighed % 2 }))
  var retyped = copy joined
  joined.people.join("Ann", "Bo")
  for at in joined.spots() {
    edit step = retyped.step(at)
    step.giver.name = step.giver.name.replace("Bo", "Ann")
    step.keeper.name = step.keeper.name.replace("Bo", "Ann")
  }

  expect problems_in(joined) == problems_in(retyped)
}
