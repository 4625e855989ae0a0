# nearkeys

nearkeys is a Stet package that works out which word a person meant when they can't hit exact keys, as
on a watch, a remote control or an accessibility switch. You describe your keyboard and give it a
weighted list of words. It turns uncertain taps, presses of shared keys or a swipe into ranked words,
and learns where the person tends to land. It uses no files, clock or network.

## Getting started
Add it to your program with `stet add PATH/TO/nearkeys local/nearkeys`. The first time, that takes
a minute or two on four cores, while Stet proves the package's indexes and sums. Then put this in
src/main.stet, run `stet build`, and run `tmp/main`. It prints "cat, car" and then "vat".

```stet
import local/nearkeys { Decoder, Layout, Point, Word }

fn main() {
  rows = ["q w e r t y u i o p", "a s d f g h j k l", "z x c v b n m"]
  layout = Layout.of_rows(rows, key_width: 20.0, key_height: 30.0)
  words = [Word { text: "cat", weight: 50.0 }, Word { text: "car", weight: 40.0 }]
  var decoder = Decoder(layout, words)

  decoder.tap(Point { x: 93.0, y: 74.0 })  // This just misses c, and lands on v.
  decoder.tap(Point { x: 22.0, y: 47.0 })
  decoder.tap(Point { x: 88.0, y: 12.0 })

  suggestions = decoder.suggestions(3)
  Console.print(suggestions.map(it => it.word).join(", "))  // cat, car
  Console.print(decoder.literal())  // vat

  // Confirming the person's choice learns from the taps, and starts the next word.
  decoder.confirm(suggestions.first()?.word else decoder.literal())
}
```

demo/main.stet also shows a swipe, a phone keypad and learning. Build it with
`stet build demo/main.stet -o tmp/demo`, and run `tmp/demo`.

## Using it
### Describe the keyboard and the words
`Layout.of_rows(rows, key_width, key_height)` makes centered rows of equal keys, such as
`["abc def", "ghi jkl"]`, with the top left corner at (0, 0). For any other shape, `Layout(keys)` takes
rectangles, each a `Key { letters, center, width, height }`, in any unit. Give the area that can be
touched, and leave out keys that type nothing.

`Decoder(layout, words, options)` holds one person's keyboard and the word that they're typing. Each
word's weight says how common it is, and has to be above 0. The call fails on a word that the layout
can't type, and `typable_words(layout, words)` leaves such words out of a list. A copy of a decoder
shares the vocabulary, so it's cheap to have one for each person.

### Pass on each input
These three kinds of input can be mixed in one word.
- `tap(point)` adds a letter, scored by the distance to each key.
- `press(key)` adds one of a key's letters, where `key` is its position in the layout.
- `swipe(path)` adds letters whose keys the path passes in order.

`undo()` takes back the last input, and `clear()` takes back all of them.

### Show the suggestions
`suggestions(count)` returns up to that many of `Suggestion { word, score, is_completion, slips }`, best
first, each written as your list has it. `literal()` returns what was touched, with no guessing and as
your keys are marked, and `literal_keys()` returns the positions of those keys.

### Confirm the person's choice
`confirm(word)` learns from the choice, and starts the next word. To keep what's been learned, save the
decoder's `offsets`, for example as JSON, and bring them back with `restore_offsets(offsets)`.
`learned_keys()` returns the keys with their learned centers.

### Change the options if you need to
| Field of `Options` | Default | What it does |
|-|-|-|
| `beam_width` | 256 | It limits the *beam*, which is the beginnings of words, or prefixes, that are kept after each input. |
| `completes_words` | `true` | It lets words that have only been started be offered. |
| `max_slips` | 0 | At 1 or 2, it [corrects that many slips](#correcting-slips) in a word, such as a missed letter. |
| `margin` | `none` | It [leaves out words](#leaving-out-hopeless-suggestions) that score more than this below the best, so you may get fewer than you asked for. |

With only two or three keys, widen the beam, or rare words may be dropped. With a very large list, also
widen it for four keys, for swipes on a single row, and for slips on a phone keypad. On 200,000 words,
the default missed 18% of evenly drawn long words after one missed press on a keypad, and 2,000 missed none.

## What's proved and what's only tested
### What's proved
**No proof says that the right keys offer the right word, or any word.** A full beam can drop the best
one. Several of the rules below rest on things that are only tested: which keys spell a word, which
prefixes the beam keeps, what a word scores for its weight and for each input, where a key's edges are,
and how a touch's distance from a key is measured.

The proofs take Stet's libraries on trust, and suppose that memory doesn't run out. They don't say that
a call ends, or how long it takes. `stet prove --list-claims` lists the claims behind these rules.

- **Every suggestion is a word that you gave,** whatever has been typed, undone or confirmed.
- **Suggestions come best first, and no word comes twice.** A word that the beam keeps is only left out
  if the list is full of words that score as well, if there are too few inputs yet for its slips, or if
  it's beyond the margin. Started words are among those ranked, unless that's turned off or the last
  input was a swipe. The order of equal scores is only tested.
- **The literal reading follows the keys as they're drawn.** Every finite tap is accepted, and adds one
  key to `literal_keys()`. If it landed on any key, that's one that it landed on. A press adds its own
  key, and a swipe adds the keys under the points at which its path is sampled. Where those samples
  fall, and which key is read in a gap or an overlap, are only tested.
- **`literal()` is the first letter of each of those keys,** exactly as it's written there. Where that
  letter ends, on a key of vowel signs or of Korean or Kirat Rai letters, is only tested.
- **Undoing an input that was just made restores the whole decoder exactly,** and so its suggestions.
  The suggestions come back even if `restore_offsets` came in between.
- **A refused input changes nothing,** and only `confirm` and `restore_offsets` change the offsets.
- **A key's learned center is always inside that key.**
- **Only a tap or a swipe's start is learned from,** and nothing after a swipe, so a word that was only
  pressed moves no key. A touch is ignored if it's more than one key away from the learned center of
  the key that was meant. Which key was meant, how far the centers move, that unused keys don't drift,
  and that a word with a slip teaches nothing, are only tested.
- **The beam keeps no more prefixes than its width** for each number of slips up to `max_slips`, after
  an input or from one letter of a swipe to the next. That none is kept twice is only tested.
- **Correcting only adds.** With the same input, offsets, beam width and margin, a word that's offered
  with `max_slips` at 0 is offered at 1 or 2 with at least that score, if you ask for enough. With no
  margin, you've asked for enough if the list isn't full. With one, `count` has to be over the number of
  words that you gave.
- **No suggestion's `slips` is over `max_slips`,** or over one for every two inputs. It's 0 if the word
  has a swipe. That each kind of slip is found and counted, and which of a word's equal readings is
  shown, are only tested.
- **A margin only takes words away.** With the same input and offsets, those that are left have the same
  scores and order as with no margin, and the first is the same. That learning doesn't depend on the
  margin is only tested.
- **Every suggestion is within the margin of the best,** unless that margin would let the word be offered
  with `max_slips` at 0. That the margin used is the number you gave, to the nearest thousandth, is only
  tested.
- **Once you have a decoder, none of its calls can panic,** apart from the checks below on `swipe` and on
  arguments. Every index is in range and every sum fits, in the prefix tree too.

### What's checked at run time
Each of these checks panics if it fails. No input is known to fail the first two.
- `swipe` checks that its path was cut into at most 1,000 samples. That rests on float arithmetic,
  and tests of the worst paths get about 800.
- Making a decoder checks that each weight's logarithm is in range, which is tested on the largest
  and smallest floats.
- Making a decoder also checks that there are under 2^32 letters, words and prefixes.
- An `Offset` that you build has to be in range. One that's read from JSON is refused if it isn't.
- `beam_width` has to be at least 1, and the `count` of suggestions at least 0. Neither may pass 2^56.
- `max_slips` has to be 0, 1 or 2, and a `margin` has to be finite and at least 0.

### What's only tested
- Scores are compared with models that score every word, for taps, presses, swipes and mixes of them.
- Corrections, and which confirmed words teach, are compared with a model that tries every reading.
- Which words a margin leaves is compared with that model too. That it changes neither the literal
  reading nor learning is tested on generated taps, presses and swipes.
- That a word with a swipe is offered and learned from as with `max_slips` at 0 is tested on generated
  input.
- That trembling inside a key leaves the word is tested on generated tremors, and on 200,000 words.
- That unused digit and punctuation keys don't change a swipe is tested on generated layouts and paths.
- That the tree files each word under its spelling is tested on generated vocabularies.
- Which prefixes a full beam keeps is tested by examples, against a beam with no bound, and by
  accuracy on 200,000 words, with swipes at several speeds and with slips.
- That unused keys don't drift, and what a confirmed literal reading teaches, are tested on generated
  taps.
- Which keys type apostrophes and Turkish letters is tested on generated words. That a keyboard offers
  and learns the same with any of the three apostrophes, in either Turkish case, and with its letters
  composed or taken apart, is tested on generated input.
- That a letter takes one press on its own key, however it's written, is tested on every character
  that Unicode takes apart.
- Other spelling, which vocabularies are accepted, where a key's edges are, a swipe's samples and that
  learning follows a habit are tested by examples.
- Scripts add the package to a new program, upgrade one from the first version, run the example above
  in each, and check that `stet prove deps` passes in a new one.

## The fine points
### Scores
A score adds up logarithms for the word's weight, for each letter's distance from its key and, in a
swipe, for straying from the line between one key and the next. src/costs.stet has the numbers. Keys for
digits and punctuation that no word uses make no difference to a swipe's words or scores.

### Correcting slips
By default each tap or press is exactly one letter. `Options { max_slips: 1 }`, or 2, also offers words
with up to that many slips, anywhere in them.

| Slip | What happened | For "house" |
|-|-|-|
| Missed | A letter has no tap or press. | `huse` |
| Extra | A tap or a press stands for no letter, wherever it landed. | `hoouse` |
| Swapped | Two neighboring inputs are in the opposite order. Each is scored against its own letter. | `hosue` |
| Wrong | A press isn't on its letter's key. A tap on a wrong key is scored by distance, and isn't a slip. | `hoxse` |

- Each slip takes 7 off the score. A started word may have slips too, and still pays its usual 4.
- It takes two inputs to allow each slip, so the first is corrected from two inputs on, and the second
  from four. No input or letter is part of two slips.
- The input may be read as one word in several ways. The word is offered once, by the best reading that
  the beam kept: the highest score, then the fewest slips, then finished before started. Its `slips`
  lets you mark it as a correction.
- The beam's width applies to each number of slips separately. Corrections may rank above other words,
  but never push them out of the beam.
- Nothing is corrected in a word that has a swipe, or in the literal reading.
- Confirming a word whose best reading has a slip teaches nothing and returns 0. That's judged on all
  of its readings, even if it wasn't offered. The literal reading always teaches as usual.

### Leaving out hopeless suggestions
A tap can stand for any letter, so by default the list is usually full, however bad the runners-up are.
`Options { margin: 7.0 }` leaves out each word that scores more than 7 below the best suggestion.
**7 is a good value to start with.** On the 200,000 words below, it removes two thirds of the second
and third suggestions for taps, and the right word is in the top three as often as before.

- A margin is any finite number from 0 up, in the same unit as scores, and is rounded to the nearest
  thousandth. A word that's exactly at the margin stays, so 0 keeps the words that tie for best.
- Since a margin is a float, `Options` can't be the key of a map or go in a set. It could before the
  margin was added, so a program that did that needs another key when it upgrades.
- It only takes words out of the list that you'd get without it, and never the first.
- It applies to taps, presses, swipes, started words and corrections. It's judged afresh after each
  input, so a word can come back. The literal reading and learning don't depend on it.
- There's one exception, since correcting only adds. A word stays if the same margin would let it be
  offered with `max_slips` at 0, however far ahead a correction is. Finding those words usually takes
  under 1 ms, but took 85 ms when all 200,000 were made to tie.

### Trembling in a swipe
A finger may tremble anywhere in a swipe, in any direction and for as long as it likes, provided that
each spell **stays inside one key, or is at most 0.7 of a key wide and high** if it crosses an edge.
Where the path turns through more than 500 degrees in such a place, it's scored as if the finger had
held still at the average of those points. Less turning than that, such as one shake, is scored as drawn.

Of the benchmark's 300 commonest words of four letters or more, a steady swipe through the keys'
centers puts 299 first. So does one that shakes from edge to edge on every key, or circles a thousand
times on each. With an aim that's off by 0.35 of a key, it's 292 when steady, and 291 when shaking by
0.3 of a key to each side on every key. These tremors are all simulated.

Wider trembling across an edge is taken for swiping between those keys, and usually loses the word.
A digit or punctuation key that no word uses is treated as a gap, so only the 0.7 applies there.

### What counts as a letter
Case is ignored. Accents and punctuation are only typed if the layout has keys for them, so the
example's keyboard offers "café" for `cafe` and "don't" for `dont`.
- A symbol with no key is left out, so `c` types "c++". A letter or a decimal digit has to be typed.
- Words that differ in their bytes are different words, even if they look alike. Put your list's
  accents into one form, for example with `unicode.nfc`, or "café" may be offered in both.
- If a layout has just one of `'` and `’`, that key types both. If it has both, each types its own.
  If it has neither, a key for the Ukrainian `ʼ` (U+02BC) works just as a `'` key would, and with no
  such key they're left out.
- On a layout that has both i and ı, or both İ and I, the capital of i is İ and the capital of ı is I,
  on the keys and in every word. So "India" begins with ı there. An î with no key is typed as the
  dotted letter.
- A letter is anything that Unicode has as one character, such as é or the Hindi ड़, whether a key or
  a word writes it that way or as a letter and marks. Its key types neither the bare letter nor a mark.
- A key types one letter at a time, so one press doesn't type all of لا, g̃ or ❤️.
- There's no table of equivalents. Korean words need keys with the joining letters (from U+1100), and
  are refused on keys marked ㄱ and ㅏ.

## Accuracy and speed
bench/main.stet simulates a typist whose aim is off by 0.35 of a key (one standard deviation), on
200,000 invented words or on a word list of yours. It loads those in 0.2 s, and peaks at 60 MB. The
scoring hasn't been tried on real people's touches.

| Input | Right word first | In the top three | Time for a word |
|-|-:|-:|-:|
| Taps | 96.5% | 99.0% | 0.2 ms |
| Taps with a habit that's ignored | 89.5% | 96.4% | 0.2 ms |
| Taps with a habit that's learned | 95.5% | 99.1% | 0.2 ms |
| Swipes | 88.5% | 95.2% | 2 ms |
| Presses on a phone keypad | 92.8% | 98.8% | 0.003 ms |

The same typist then makes slips, in words of four letters or more. An extra input doubles its
neighbor, and a wrong key is any other. Each cell has how often the right word is first, how often it's
in the top three, and the time for a word.

| Input | `max_slips: 0` | `max_slips: 1` | `max_slips: 2` |
|-|-|-|-|
| Taps, with no slip | 97.9%, 99.5%, 0.2 ms | 97.9%, 99.5%, 1.6 ms | 97.9%, 99.5%, 3.3 ms |
| One missed | 21.1%, 28.4%, 0.2 ms | 68.0%, 77.1%, 1.4 ms | 67.9%, 76.9%, 3.0 ms |
| One extra | 0%, 0%, 0.2 ms | 94.6%, 98.5%, 1.7 ms | 94.5%, 98.5%, 3.7 ms |
| Two swapped | 51.0%, 61.2%, 0.2 ms | 84.5%, 91.1%, 1.6 ms | 84.1%, 90.7%, 3.4 ms |
| One on a wrong key | 75.4%, 85.3%, 0.2 ms | 71.3%, 80.7%, 1.6 ms | 71.0%, 80.3%, 3.5 ms |
| One missed and one extra | 39.6%, 47.0%, 0.2 ms | 47.4%, 56.8%, 1.6 ms | 67.8%, 77.7%, 3.4 ms |
| Presses on a phone keypad, with no slip | 95.3%, 99.0%, 0.003 ms | 95.3%, 99.0%, 0.1 ms | 95.3%, 99.0%, 0.7 ms |
| One missed | 11.8%, 14.1%, 0.003 ms | 59.9%, 70.3%, 0.1 ms | 59.9%, 70.3%, 0.6 ms |
| One extra | 0%, 0%, 0.003 ms | 83.0%, 91.6%, 0.1 ms | 83.0%, 91.6%, 0.7 ms |
| Two swapped | 9.4%, 9.6%, 0.003 ms | 75.7%, 83.7%, 0.1 ms | 75.6%, 83.6%, 0.7 ms |
| One wrong | 0%, 0%, 0.003 ms | 71.1%, 82.0%, 0.1 ms | 71.0%, 82.0%, 0.7 ms |
| One missed and one extra | 4.4%, 4.6%, 0.003 ms | 35.7%, 41.8%, 0.1 ms | 54.9%, 67.6%, 0.6 ms |

A tap on a far key does a little worse with the option on, since it costs up to 10 and another word's
slip costs 7.

With a margin, each cell has how often the right word is in the top three once it's been typed in full,
and how many of the three are offered on average. The time for a word is about the same.

| Input | No margin | 10 | 7 | 5 | 3 |
|-|-|-|-|-|-|
| Taps | 99.0%, 3.0 | 99.0%, 1.9 | 99.0%, 1.6 | 99.0%, 1.5 | 98.5%, 1.2 |
| Swipes | 95.2%, 3.0 | 95.2%, 2.2 | 95.2%, 1.9 | 95.1%, 1.7 | 94.7%, 1.4 |
| Presses on a phone keypad | 98.8%, 1.9 | 98.8%, 1.8 | 98.8%, 1.7 | 98.6%, 1.5 | 98.3%, 1.3 |
| Taps with `max_slips: 1`, and no slip | 99.5%, 3.0 | 99.5%, 1.8 | 99.5%, 1.5 | 99.5%, 1.3 | 99.4%, 1.2 |
| One missed | 77.1%, 3.0 | 77.1%, 2.8 | 77.1%, 2.5 | 77.1%, 2.3 | 76.4%, 2.0 |
| One on a wrong key | 80.7%, 3.0 | 80.7%, 2.4 | 80.5%, 2.2 | 80.3%, 1.9 | 79.3%, 1.7 |
