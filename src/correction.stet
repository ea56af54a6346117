// The three correction tables, which say what to send each channel for each input level.
import ./css_color { Color, Level }
import ./goal
import ./hardware { Drive, Patch }
import ./profile { Profile }
import ./target { Target }
import ./triple

pub type Table { pub readonly entries: List<Drive> }
  // There's an entry for every input level.
  claim every level: Level { level < @entries.size }
  claim @entries.size == 256

  // A lighter level is never driven darker than any level below it.
  claim every lighter in 0..@entries.size {
    every darker in 0..lighter { @entries[darker] <= @entries[lighter] }
  }

// The least that a level's entry can be, given the entries before it.
spec fn floor_of(level: Int, entries: [Drive]) -> Int {
  if 0 < level <= entries.size { entries[level - 1] } else { 0 }
}

// Gives each level a drive that's just enough for it, or else the full drive. If there are several,
// it may find any. Each search starts at the entry before, so the table can't decrease, whatever
// `is_enough` says.
fn Table.search(is_enough: fn(Level, Drive) -> Bool) -> Table {
  // Each entry is enough unless it's full, and was only raised if one less isn't enough.
  claim every level in 0..256 {
    (result.entries[level] == 65535 or is_enough(Level(level), result.entries[level]))
      and (result.entries[level] == floor_of(level, result.entries)
        or not is_enough(Level(level), result.entries[level] - 1))
  }

  var entries = List<Drive>()
  for level in 0..256 {
    invariant entries.size == level and every done in 0..level {
      (entries[done] == 65535 or is_enough(Level(done), entries[done]))
        and (entries[done] == floor_of(done, entries)
          or not is_enough(Level(done), entries[done] - 1))
    }

    var low: Drive = entries.last() else 0, high = hardware.full_drive
    while low < high {
      invariant high == 65535 or is_enough(Level(level), high)
      invariant low == floor_of(level, entries)
        or (low > 0 and not is_enough(Level(level), low - 1))

      middle = low + (high - low) / 2
      if is_enough(Level(level), middle) { high = middle } else { low = middle + 1 }
    }

    entries.push(low)
  }

  Table { entries }
}

// The tables for red, green and blue.
pub data Correction { tables: [Table; 3] }

pub spec fn starts_at_zero(correction: Correction) -> Bool {
  every channel in 0..3 { correction.tables[channel].entries[0] == 0 }
}

// Works back from each level's target, through the screen's profile, to the drives that give it.
pub fn build(profile: Profile, target: Target) -> Correction {
  // Black stays black, unless the target corrects it.
  claim target.corrects_black or starts_at_zero(result)

  wanted = List.filled_by(256, level => profile.mixer.unmix(target.light(Level(level))))
  Correction {
    tables: triple.filled_by(channel => {
      curve = profile.curves[channel]
      goals = goal.for_amounts(wanted.map(amounts => amounts[channel]), curve)
      Table.search((level, drive) => {
        not target.corrects(level) or goals[level].is_met_by(drive, curve)
      })
    }),
  }
}

// What the screen is sent for a gray.
pub fn Correction.gray(self, level: Level) -> Patch {
  claim every channel in 0..3 { result[channel] == @tables[channel].entries[level] }

  @patch(css_color.gray(level))
}

// What the screen is sent for any color.
pub fn Correction.patch(self, color: Color) -> Patch {
  claim every channel in 0..3 {
    result[channel] == @tables[channel].entries[color.levels[channel]]
  }

  triple.filled_by(channel => @tables[channel].entries[color.levels[channel]])
}

spec fn cell(table: Table, level: Int) -> [u8] { signed_decimal(table.entries.get(level) else 0) }

spec fn line_for(correction: Correction, level: Int) -> [u8] {
  opaque

  [red, green, blue] = correction.tables
  signed_decimal(level)
    + [',']
    + cell(red, level)
    + [',']
    + cell(green, level)
    + [',']
    + cell(blue, level)
    + ['\n']
}

// The heading, and then a line for each of the first `levels` levels, in order.
spec fn file_for(correction: Correction, levels: Int) -> [u8] {
  "level,red,green,blue\n".bytes
    + range_list(0, levels).flat_map(level => line_for(correction, level))
}

pub fn Correction.csv(self) -> Text {
  claim result.bytes == file_for(self, 256)

  var text = "level,red,green,blue\n"
  for level in 0..256 { text.add(@csv_line(Level(level))) }

  text
}

fn Correction.csv_line(self, level: Level) -> Text {
  claim result.bytes == line_for(self, level)

  [red, green, blue] = @gray(level)
  "{level},{red},{green},{blue}\n"
}
