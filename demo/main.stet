// Restores a damaged woven border from what's known of its design and the few stitches that
// survive.
import equated { EquatedArray }

fn show(step: Str, border: EquatedArray<Char>) {
  stitches = border.values().map(stitch => "{stitch else '?'}").join("")
  Console.print("{stitches}  {"{border.free_choices()}".pad_start(2)} free  {step}")
}

fn main() {
  var border = EquatedArray<Char>.new(33)
  border.set(2, '=')
  border.set(15, '-')
  border.set(24, '|')
  show("three stitches survive", border)

  border.tie(0, 8, 25)
  show("the motif repeats every 8 stitches", border)

  border.tie_reversed(0, 0, 33)
  show("the border reads the same from both ends", border)

  // A guess that contradicts the evidence is refused, and leaves the border as it was.
  border.tie(0, 2, 31) catch refusal { Console.print("It can't repeat every 2: {refusal}") }

  for group in border.groups() {
    if border.value(group[0]) is none { Console.print("Still to choose: {group}") }
  }

  border.set(3, '*')
  border.set(4, 'O')
  show("two choices finish it", border)
}
