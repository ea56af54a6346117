// The tests' own account of where a mispredicted gray's drives call for patches.
import ./hardware { Drive }

// The level halfway between the two of these that each drive lies between, if there is one.
pub fn levels_for(drives: [Drive], levels: [Int]) -> Set<Int> {
  Set.of(drives.filter_map(drive => {
    var low = min(Int(drive) / 257, 254), high = low + 1
    while not levels.has(low) { low -= 1 }
    while not levels.has(high) { high += 1 }
    if high - low > 1 { (low + high) / 2 } else { none }
  }))
}
