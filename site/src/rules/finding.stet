import ./case { Spot }

pub type Role = giver | keeper

// `last` is the earlier step that this one disagrees with.
pub type Problem =
  | missing_time
  | out_of_order(last: Spot)
  | missing_signature(Role)
  | missing_handover(last: Spot)
  | changed_seal(last: Spot)
  | unrecorded_seal(last: Spot)
  | broken_seal
  | left_unsealed

// A gap in the paperwork. It shows on the receipt `at`, and its doubt spreads from `starts`.
pub data Finding { at: Spot, problem: Problem, starts: List<Spot> }

pub fn Finding.new(at: Spot, take problem: Problem) -> Finding {
  Finding { at, problem, starts: [at] }
}
