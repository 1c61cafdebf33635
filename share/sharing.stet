// How the crews that poured from one crucible share its loss.
import ./figures { Figures, Kg }

// The loss that one part bears.
pub fn share_of(entered: Figures, part: Int) -> Kg { shares_in(entered)[part] }

pub fn shares_in(entered: Figures) -> List<Kg> {
  spec count = entered.finished.size
  spec loss = entered.furnace.melted - entered.accounted_for()
  spec is_weighing = count > 1 and any is_finished in entered.finished { not is_finished }
  claim if count >= 1 { result.size == count }
  claim if is_weighing {
    every share in result { share == 0 }
  } else {
    result.sum() == loss
  }

  claim if entered.is_balanced() {
    every share in result { share >= 0 }
  }

  claim if count > 1 and not is_weighing {
    is_apportioned(loss.units, stakes_of(metals_in(entered)), result)
  }

  if not entered.is_shared() { return [entered.loss()] }
  if not entered.all_have_finished() { return List.filled(entered.finished.size, Kg(0)) }
  share_out(entered.loss(), metals_in(entered))
}

fn metals_in(entered: Figures) -> List<Kg> {
  claim result == range_list(0, entered.finished.size).map(part => entered.metal_of(part))

  List.filled_by(entered.finished.size, part => entered.metal_of(part))
}

// Gives each crew's share, from each crew's metal. Both are in the order that the crews were
// picked.
fn share_out(loss: Kg, metals: [Kg]) -> List<Kg> {
  require loss >= 0 and metals.size > 0 and metals.all(metal => metal >= 0)
  claim result.size == metals.size and result.sum() == loss
  claim every share in result { share >= 0 }

  // A crew that has metal to show pays nothing for another's burst mold.
  claim if metals.has(0) {
    every i, metal in metals { metal == 0 or result[i] == 0 }
  }

  claim is_apportioned(loss.units, stakes_of(metals), result)

  apportion(loss.units, stakes_of(metals))
}

// What the loss is shared in proportion to.
fn stakes_of(metals: [Kg]) -> List<Int> {
  claim result.size == metals.size
  claim every i, metal in metals {
    result[i] == if metal == 0 { 1 } else if metals.has(0) { 0 } else { metal.units }
  }

  if metals.has(0) {
    metals.map(metal => Int(metal == 0))
  } else {
    metals.map(metal => metal.units)
  }
}

// Splits `units` of 10 g in proportion to the stakes, by largest remainder.
fn apportion(units: Int, stakes: [Int]) -> List<Kg> {
  require units >= 0 and stakes.sum() > 0 and stakes.all(stake => stake >= 0)
  claim result.size == stakes.size and result.sum().units == units
  claim every share in result { share >= 0 }
  claim is_apportioned(units, stakes, result)

  whole = stakes.sum()
  var shares = stakes.map(stake => Kg.units(units * stake / whole))
  var remainders = stakes.map(stake => units * stake % whole)
  for given in shares.sum().units..units {
    invariant shares.size == stakes.size and remainders.size == stakes.size
    invariant shares.sum().units == given and remainders.sum() == (units - given) * whole
    invariant every i, stake in stakes { remainders[i] == units * stake - shares[i].units * whole }
    invariant every share in shares { share >= 0 }
    invariant are_fair(remainders, whole)

    next = remainders.find_max_by(it => it) else panic("there's at least one stake")
    prove remainders.sum() > 0
    prove remainders[next] > 0
    shares[next] += 0.01
    remainders[next] -= whole
  }

  shares
}

// Whether each share is its exact figure rounded down or up, and those that went up had the largest
// remainders, or came first in a tie.
spec fn is_apportioned(units: Int, stakes: [Int], shares: [Kg]) -> Bool {
  whole = stakes.sum()
  shares.size == stakes.size
    and are_fair(
      range_list(0, stakes.size).map(i => units * stakes[i] - shares[i].units * whole),
      whole,
    )
}

// A remainder is negative if its share was rounded up, which took `whole` off it.
spec fn are_fair(remainders: [Int], whole: Int) -> Bool {
  every i, own in remainders {
    -whole < own < whole and every j, other in remainders {
      if own < 0 <= other { own + whole > other or (own + whole == other and i < j) }
    }
  }
}
