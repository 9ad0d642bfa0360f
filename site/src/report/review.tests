import ../case_file { example }
import ../rules/helpers { spot }

test "the example's six gaps are explained, with the results that depend on each" {
  case = example()
  gaps = review(case)
  expect gaps.map(gap => gap.summary) == [
    "Tom Whitlock had Item 1 after the transfer (p. 7), but Det. Luis Ortega has it at the transfer (p. 12). No receipt connects them.",
    "Item 1 weighed 28.4 g (p. 3). Less the 0.2 g taken out, that leaves 28.2 g, but it then weighed 26.95 g (p. 15). That's 1.25 g less, where the stated scale errors allow 0.22 g.",
    "No time of day is recorded for the transfer (p. 24).",
    "Item 1-B bore seal L-2208 after the transfer (p. 17), but L-2280 at the test (p. 19). No resealing is recorded in between.",
    "Item 2 weighed 4.1 g (p. 3), but 4.75 g came out of it: 2.60 g as Item 2-A and 2.15 g as Item 2-B. That's 0.65 g too much, where the stated scale errors allow 0.14 g.",
    "Dr. Sam Okafor is named on the transfer (p. 18), but didn't sign.",
  ]
  methods = gaps.map(gap => gap.results.map(at => case.step(at).method).join(" "))
  expect methods == ["GC-MS", "GC-MS", "", "GC-MS", "FTIR LC-MS", "LC-MS"]
}

test "a parent that's left unsealed casts no doubt on the portion that was just taken" {
  var case = example()
  case.step(spot(0, 1)).seal_applied = ""
  gap = review(case)[0]
  expect gap.summary == "Nothing shows that Item 1 was sealed after the sampling (p. 4)."
  expect gap.results == [spot(2, 2)]
}
