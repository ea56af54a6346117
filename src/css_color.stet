// A color as a web page writes it.
import codec
import ./hardware { Drive, Patch }
import ./triple

// An input level, which is one channel of a CSS color.
pub type Level = u8

// What a screen is sent for a level if nothing corrects it.
pub fn uncorrected(level: Level) -> Drive { Drive(level) * 257 }

pub data Color { levels: [Level; 3] }

pub Color is Shown {
  fn text(self) -> Text { "#{codec.hex(@levels)}" }
}

// The # may be left out, since a shell would take it for a comment.
pub Color is FromText {
  misfit = "must be six hex digits, such as 808080"

  fn read(text: Str) -> Color? {
    [red, green, blue] = try codec.from_hex(text.trim_prefix("#")) else return none
    Color { levels: [red, green, blue] }
  }
}

pub fn gray(level: Level) -> Color { Color { levels: [level; 3] } }

pub fn Color.patch(self) -> Patch { triple.map(@levels, uncorrected) }

// The color that's sent as this patch, or the nearest one.
pub fn nearest(patch: Patch) -> Color {
  Color { levels: triple.map(patch, drive => Level((Int(drive) + 128) / 257)) }
}

test "a patch leads back to its color" (color: Color) { expect nearest(color.patch()) == color }

expect Color.read("#00Ff80")?.patch() == [0, 65535, 0x8080]
expect Color.read(each("", "fff", "8080808", "80808080", "80808g")) is none
