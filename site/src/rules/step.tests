fn at(date: Str, clock: Str) -> When {
  When { date: time.Date.parse(date), clock: time.TimeOfDay.parse(clock) }
}

test "two steps are only put in order by what's written" {
  expect at("2026-03-01", "").is_before(at("2026-03-02", ""))
  expect at("2026-03-01", "23:00").is_before(at("9999-12-31", "01:00"))
  expect at("2026-03-01", "09:00").is_before(at("2026-03-01", "09:01"))
  expect not at("2026-03-01", "09:00").is_before(at("2026-03-01", "09:00"))
  expect not at("2026-03-01", "").is_before(at("2026-03-01", "23:59"))
  expect not at("", "01:00").is_before(at("", "02:00"))
}

test "names match in spite of punctuation, but initials and blanks match nothing" {
  reyes = Signer { name: "D. Reyes" }
  expect reyes.has_same_name(Signer { name: " d reyes" })
  expect not reyes.has_same_name(Signer { name: "Dana Reyes" })
  expect not Signer {}.has_same_name(Signer {})
}

test "seal numbers match in spite of punctuation, but every digit counts" {
  expect is_same_seal("A-0417", "#a 0417")
  expect not is_same_seal("A-0417", each("A-0471", "A-417"))
}

test "a note that a name can't be read isn't a name" {
  unread = Signer { name: each("illegible", "[Illegible]", "Unknown", "N/A", "???", "—") }
  expect not unread.is_named() and not unread.has_same_name(unread)
}

test "nor is a note that there's no name, however it's punctuated" {
  expect not is_filled_in(each("Not recorded", "unk", "UNK.", "NA", "n.a.", "(n / a)", "<none>"))
  expect not is_filled_in(each("not-given", "“Unreadable”", "no signature", "***", "…", "\u{a0}"))
}

test "a name or a seal that only looks like such a note is kept" {
  expect is_filled_in(each("Ofc. Na", "Nair", "Unkel", "N. Abbott", "NA-17", "0", "李", "Ó"))
}

test "a seal needs no digit, and a name no more than a rank" {
  expect is_filled_in("tape") and is_same_seal("tape", "Tape")
  expect Signer { name: "Officer" }.has_same_name(Signer { name: "officer" })
}

test "no other words can make a name of a note that it wasn't read" (before: Text, after: Text) {
  note = each("illegible", "[Unknown]", "UNK.", "not recorded", "(no name)", "redacted", "?")
  expect not is_filled_in("{before} {note} {after}")
}

test "a name or a seal with no such note in it is kept" (picks: List<u8>) {
  parts = ["Ofc.", "Blank", "Na", "Noone", "Nil", "Unkel", "Knott", "TBD-7", "O'Neil", "李"]
  name = picks.map(pick => parts[pick % 10]).join(" ")
  expect is_filled_in("{name} Reyes") and is_filled_in("Dana {name}")
}

test "two names match just if they have the same words" (
  one: List<u8>,
  other: List<u8>,
  dividers: (u8, u8),
) {
  (words, between) = (["Dan", "A", "Dana"], [" ", ". ", ".", ",  "])
  (first, second) = (one.map(pick => words[pick % 3]), other.map(pick => words[pick % 3]))
  for size in 1..=min(first.size, 2) {
    for other_size in 1..=min(second.size, 2) {
      a = Signer { name: first[..size].join(between[dividers.0 % 4]) }
      b = Signer { name: second[..other_size].join(between[dividers.1 % 4]).upper_ascii() + ". " }
      expect a.has_same_name(b) == (first[..size] == second[..other_size])
    }
  }
}
