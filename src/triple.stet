// Nearly everything here comes in threes: the screen's channels, and the probe's sensors.

pub fn filled_by<T: Owned>(make: fn(Int) -> T) -> [T; 3] { [make(0), make(1), make(2)] }

pub fn map<T: Any, R: Owned>(items: [T; 3], change: fn(T) -> R) -> [R; 3] {
  [change(items[0]), change(items[1]), change(items[2])]
}

expect map(filled_by(index => index + 1), number => 10 * number) == [10, 20, 30]
