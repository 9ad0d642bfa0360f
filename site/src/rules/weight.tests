fn quoted(amount: Str) -> Text? { Written { amount }.weight()?.text() }

test "a weight is quoted with the decimals that were written" {
  expect quoted("28.40") == "28.40 g"
  expect quoted(" 28 G ") == "28 g"
  expect quoted(".5") == "0.5 g"
  expect quoted("350 mg") == "0.350 g"
  expect quoted("1.2kg") == "1200 g"
  expect quoted("999999999.999999") == "999999999.999999 g"
}

test "anything else is unreadable, and isn't guessed at" {
  amount = each("1,200", "-3", "1 oz", "about 5", ".", "g", "1.2.3", "0.0000001", "9999999999")
  expect Written { amount }.is_unreadable()
}

expect not Written {}.is_unreadable() and Written {}.weight() is none

test "a scale error that isn't stated is zero" {
  expect Written { amount: "5", error: each("", "small", "-1") }.weight()?.error == 0
  expect Written { amount: "5", error: each("0.02", "± 20 mg", "+/-.02") }.weight()?.error == 20_000
}

fn error_of(amount: Str, error: Str) -> Int? { Written { amount, error }.weight()?.error }

test error_of {
  "100 mg", "1"        => 1_000
  "100MG ", "± 0.5"    => 500
  "1.20 kg", "+/-0.01" => 10_000_000
  "5 g", "1"           => 1_000_000
  "100 mg", "0.02 g"   => 20_000
  "1.2 kg", "5 G"      => 5_000_000
  "1.2 kg", "20 mg"    => 20_000
  "100 mg", "0.0001"   => 0
}

test "a weight and its bare error are both read in the weight's unit" (
  amount: u16,
  error: u16,
  thousandths: u8,
) {
  (unit, micrograms) = each(("", 1_000), (" g", 1_000), (" mg", 1), ("kg", 1_000_000))
  decimals = Int(thousandths).zero_pad(3)
  written = Written { amount: "{amount}.{decimals}{unit}", error: "{error}.{decimals}" }
  expect written.weight()?.micrograms == (Int(amount) * 1_000 + thousandths) * micrograms
  expect written.weight()?.error == (Int(error) * 1_000 + thousandths) * micrograms
}

test "a difference of exactly the two scale errors isn't an excess" {
  parent = Weight { micrograms: 100, error: 3 }
  expect not Weight { micrograms: 105, error: 2 }.exceeds(parent)
  expect Weight { micrograms: 106, error: 2 }.exceeds(parent)
}

test "any weight reads back" (micrograms: u32, places: Places) {
  expect parse(grams(micrograms, places), :g)?.micrograms == Int(micrograms)
}

test "no text gives a negative weight" (written: Written) {
  weight = written.weight() else return
  expect weight.micrograms >= 0 and weight.error >= 0
}

// A gross weight of 31.2 g, with this as its packaging weight.
fn bag_with(packaging: Str, error: Str = "") -> Written {
  Written { amount: "31.2", error: "0.1", gross: Gross { packaging, error } }
}

test "a packaging weight is taken off, and both errors are added" {
  contents = bag_with("2000 mg", "50").weight()
  expect contents?.micrograms == 29_200_000 and contents?.error == 150_000
  expect bag_with("31.2").weight()?.micrograms == 0
    and not bag_with("31.2").has_unreadable_packaging()
}

test "a packaging weight that can't be read, or is more than the gross, counts as not given" {
  written = bag_with(each("a bag", "-", "31.200001"), "5")
  expect written.has_unreadable_packaging() and written.weight() == bag_with("").weight()
  expect not bag_with(" ").has_unreadable_packaging()
}
