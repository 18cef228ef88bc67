// The twenty drums and cymbals. The keyboard's top row of letters hangs overhead, and its home row
// stands on the floor, each in the order of its keys.
import ./geometry { Point, at }

// `code` names the physical key, and `cap` is what a QWERTY keyboard prints on it.
pub table Drum | label: Str   | code: Str   | cap: Str | place: Point {
  gong         | "Gong"       | "KeyQ"      | "Q"      | at(-470, -85)
  china        | "China"      | "KeyW"      | "W"      | at(-362, -178)
  crash        | "Crash"      | "KeyE"      | "E"      | at(-275, -258)
  cowbell      | "Cowbell"    | "KeyR"      | "R"      | at(-178, -192)
  splash       | "Splash"     | "KeyT"      | "T"      | at(-90, -318)
  bell         | "Bell"       | "KeyY"      | "Y"      | at(90, -318)
  block        | "Block"      | "KeyU"      | "U"      | at(178, -192)
  ride         | "Ride"       | "KeyI"      | "I"      | at(275, -258)
  tambourine   | "Tambourine" | "KeyO"      | "O"      | at(362, -178)
  sizzle       | "Sizzle"     | "KeyP"      | "P"      | at(470, -85)
  taiko        | "Taiko"      | "KeyA"      | "A"      | at(-490, 75)
  floor_tom    | "Floor tom"  | "KeyS"      | "S"      | at(-392, 130)
  kick         | "Kick"       | "KeyD"      | "D"      | at(-285, 190)
  snare        | "Snare"      | "KeyF"      | "F"      | at(-168, 175)
  high_tom     | "High tom"   | "KeyG"      | "G"      | at(-56, 195)
  low_tom      | "Low tom"    | "KeyH"      | "H"      | at(56, 195)
  hi_hat       | "Hi-hat"     | "KeyJ"      | "J"      | at(172, 175)
  open_hat     | "Open hat"   | "KeyK"      | "K"      | at(285, 160)
  conga        | "Conga"      | "KeyL"      | "L"      | at(392, 130)
  timbale      | "Timbale"    | "Semicolon" | ";"      | at(490, 75)
}

pub fn Drum.for_key(code: Str) -> Drum? { Drum.all.first_where(drum => drum.code == code) }
