// Types on a watch and on a remote control, and prints what the decoder makes of it.

import nearkeys { Decoder, Layout, Point, Word }

// The commonest words come first. A real keyboard would load its words and their counts from a
// file.
const english = """
  the of and to a in is you that it he was for on are as with his they I at be this have from or
  one had by word but not what all were we when your can said there use an each which she do how
  their if will up other about out many then them these so some her would make like him into time
  has look two more write go see no way could people my than first water been call who its it's
  now find long down day did get come made may part over new sound take only little work know
  don't good home hello help world words gone hood sit dot quick brown fox café
  """

fn vocabulary() -> List<Word> {
  texts = english.words().list()
  List.filled_by(texts.size, rank => Word { text: texts[rank], weight: 1.0 / F64(rank + 1) })
}

fn points(pairs: [(F64, F64)]) -> List<Point> { pairs.map(((x, y)) => Point { x, y }) }

fn show(title: Str, decoder: Decoder) {
  words = decoder.suggestions(3).map(suggestion => suggestion.word)
  Console.print("{title.pad_end(24)} {decoder.literal().pad_end(28)} {words.join(", ")}")
}

// Types like someone whose finger always lands 12 pixels to the right, which is on the next key.
fn tap_off_center(edit decoder: Decoder, word: Str) {
  for letter in word.chars {
    key = decoder.layout.keys.first_where(key => key.letters == "{letter}")
      else panic("a to z only")
    decoder.tap(Point { ..key.center, x: key.center.x + 12.0 })
  }
}

fn type_on_a_watch() {
  rows = ["q w e r t y u i o p", "a s d f g h j k l", "z x c v b n m"]
  var decoder = Decoder(Layout.of_rows(rows, key_width: 20.0, key_height: 30.0), vocabulary())

  for point in points([(108.0, 41.0), (38.0, 19.0), (177.0, 50.0), (168.0, 44.0), (183.0, 17.0)]) {
    decoder.tap(point)
  }

  show("Five sloppy taps", decoder)
  decoder.undo()
  show("The last one undone", decoder)
  decoder.clear()

  decoder.swipe(points([(33.0, 18.0), (165.0, 12.0), (76.0, 20.0), (174.0, 42.0), (63.0, 48.0)]))
  show("A swipe", decoder)
  decoder.confirm("world")

  tap_off_center(edit decoder, "sit")
  show("A habit, at first", decoder)
  decoder.confirm("sit")
  for _ in 0..10 {
    for word in ["this", "is", "the", "quick", "brown", "fox"] {
      tap_off_center(edit decoder, word)
      decoder.confirm(word)
    }
  }

  tap_off_center(edit decoder, "sit")
  show("The same, 60 words on", decoder)
}

fn type_on_a_remote() {
  keypad = Layout.of_rows([".,? abc def", "ghi jkl mno", "pqrs tuv wxyz"], 1.0, 1.0)
  var decoder = Decoder(keypad, vocabulary())
  for digit in [4, 6, 6, 3] { decoder.press(digit - 1) }
  show("4 6 6 3 on a remote", decoder)
}

fn main() {
  Console.print("{"INPUT".pad_end(24)} {"LITERAL".pad_end(28)} SUGGESTIONS")
  type_on_a_watch()
  type_on_a_remote()
}
