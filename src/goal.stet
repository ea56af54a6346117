// Chooses where on a channel's curve each level gets its light, and so which drives will do for it.
import ./curve { Curve, Rise }
import ./hardware { Drive }

pub type Goal =
  | black                       // The level needs no more light than black has.
  | on_rise(Rise, amount: F64)  // It gets its amount where this rise reaches it.
  | out_of_reach                // It needs more than the channel gives.

// Much steeper than this, and the light between two neighboring levels can be far from the curve.
const gentle = 2.0

// A goal for each of these amounts, which have to be in rising order. None goes back to a rise
// before the last one's, since a table can't decrease.
pub fn for_amounts(amounts: [F64], curve: Curve) -> List<Goal> {
  rises = curve.rises()
  var goals = List<Goal>(), current = 0
  for amount in amounts {
    if amount <= 0.0 {
      goals.push(:black)
    } else if best_rise(amount, rises[current..]) is some(ahead) {
      current += ahead
      goals.push(:on_rise(rises[current], amount))
    } else {
      goals.push(:out_of_reach)
    }
  }

  goals
}

// A curve that dips rises through some amounts twice, and the steep side of a bump can't be
// trusted. So this finds the first gentle rise through an amount. With none it finds the first of
// any, since a later one could skip a sound stretch.
fn best_rise(amount: F64, rises: [Rise]) -> Int? {
  rises.find_where(rise => rise.passes(amount) and rise.steepness <= gentle)
    else rises.find_where(rise => rise.passes(amount))
}

// Whether a drive is enough. On a rise, none before it is and all after it are, whatever their
// light, so a search for the least can't stray into a dip or onto a peak.
pub fn Goal.is_met_by(self, drive: Drive, curve: Curve) -> Bool {
  signal = hardware.signal(drive)
  match self {
    :black => true
    :on_rise(rise, amount) => {
      signal >= rise.to.signal or (signal >= rise.from.signal and curve.at(signal) >= amount)
    }
    :out_of_reach => drive == hardware.full_drive
  }
}
