// What the tests of equated.stet and its parts share.
import ./equated { EquatedArray, Step }

// Shows an array of letters, with a dot for each unknown one.
pub fn shown(array: EquatedArray<Char>) -> Text {
  array.values().map(value => "{value else '.'}").join("")
}

pub fn array_of(pattern: Str) -> EquatedArray<Char> {
  var array = EquatedArray<Char>.new(pattern.size)
  for position, letter in pattern.char_list() {
    if letter != '.' { array.set(position, letter) }
  }

  array
}

// Makes a fragment of letters, with a hole for each dot.
pub fn fragment_of(pattern: Str) -> List<Char?> {
  pattern.char_list().map(letter => if letter == '.' { none } else { letter })
}

pub fn standing<T: Owned + Equal>(array: EquatedArray<T>) -> List<Int> {
  array.declarations().map(declaration => declaration.number)
}

pub fn step(from: Int, to: Int, number: Int) -> Step { Step { from, to, tie: :standing(number) } }

// Its `==` means "close enough".
pub type Roughly { level: u8 }

pub Roughly is Equal {
  fn equals(self, other: Roughly) -> Bool { Int(@level) - other.level is -1..=1 }
}

pub fn roughly(level: Int) -> Roughly { Roughly { level: u8(level) } }

pub fn Roughly.exact(self) -> Int { @level }
