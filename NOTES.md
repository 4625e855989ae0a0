# Notes

## Rules that must always hold
1. I'm only offered words that are in my vocabulary, each exactly as my list has it.
2. I can always get exactly what I tapped, as my keys are drawn and marked, whatever the vocabulary
   holds and whatever has been learned.
3. Undoing any input gives me back exactly the suggestions that I had.
4. However I type, learning never moves a key's center outside that key.
5. Of the words that the beam keeps, the one that best fits my input and its weight comes first, and
   no word is offered twice.
6. However large the vocabulary, no more hypotheses are kept than the beam allows, for a tap or for
   any letter of a swipe. Its width applies to each number of slips separately.
7. Input that's refused changes nothing, and only a word that I confirm teaches the keyboard.
8. Nothing that I type ends my program in the middle of a word.
9. I can add the package to a new program as README.md says, or upgrade it, and run its example with
   no error and no extra step, option or grant. The one exception is an upgrade of a program that has
   `Options` as the key of a map or in a set, which needs another key.
10. A keyboard offers the same words with the same scores, and learns the same:
    - whether its one apostrophe key is marked ', ’ or ʼ
    - if it's Turkish, whether it's marked in capitals or in small letters
    - whether its letters are composed or taken apart, on its keys or in the word that I confirm
11. Correcting only adds. For the same input and learned offsets, at any beam width and with any margin,
    every word that I can be offered with `max_slips` at 0 is still offered if I ask for enough, with at
    least the same score.
12. No suggestion has more slips than I allowed, or more than one for every two inputs.
13. A margin only takes words away, and never the best, however low it scores. Those that are left have
    the same scores and order as with no margin.
14. With the same offsets, digit and punctuation keys that no word uses never change what a swipe
    offers on a keyboard of letters.
15. Trembling inside a key, anywhere in a swipe, leaves me the word that I swiped, at the default beam.
    In a key that rule 14 covers, that only goes for trembling of up to 0.7 of a letter key.

## Other rules
These are the ones that neither SPEC.md nor README.md gives.

### Letters
- A key marked "ch" types c or h. A key that lists marks types each of them, except that two which NFC
  composes are one, and so are two that Unicode has as one character if they're alone on the key.
- A word's other marks like an apostrophe, such as ‘ and ʼ, are typed as ' is, unless they have a key.
  The ´ in "don´t" isn't one of them. It's a symbol, and is left out if it has no key.
- On a Turkish layout, any accented i or I with no key, such as Î or í, is typed as the dotted letter.

### Input
- A point that isn't finite is refused, and so is a swipe that's empty or whose length overflows.
- All of a tap's misses of about two keys or more cost the same.
- A swipe's distances are measured in the median width and height of the keys that have a letter or a
  vowel sign, or of all the keys if none has. ʼ counts as punctuation. Its speed and pauses aren't used.

### Suggestions
- A word that's listed twice gets the sum of its weights. "US" and "us" are different words.
- Equal scores go to the heavier word, and then to the text that sorts first by its bytes.
- A started word has to be about 55 times as heavy to beat a finished one. A word isn't completed
  straight after a swipe, but is again once a tap or a press follows.
- After a tap, the beam always keeps the prefix that fits best with each number of slips, however rare
  its words are. After a swipe, it first keeps the best whole word that was followed to its end.
- A margin takes words from the list of as many as I asked for, and no later word fills the gap. So
  asking for more can lengthen a list that wasn't full, by a word that rule 11 keeps.
- A margin that's written halfway between two thousandths may be rounded either way. 3.1245 is rounded
  up, but 0.5005 is rounded down, since that float is just under the half.

### The literal reading
- A shared key reads as its first letter. That keeps its case, and any marks on it that don't compose.
  A key that only has marks, such as vowel signs, reads as the first of them, composed or not.
- A tap that's on no key reads as the key with the nearest edge. Where keys overlap, the nearest center
  wins. Ties go to the earlier key.
- A swipe reads as the keys that it crosses, trembling included. It's read every quarter of a key, so a
  clipped corner or a very narrow key may be missed. One that's over 100 keys long, counting its
  trembling, is read more coarsely.

### Confirming and learning
- Confirming an unknown word doesn't add it to the vocabulary.
- A confirmed word counts as the literal reading if they only differ in the ways of rule 10. For that,
  a Turkish i and ı are alike when they have an accent.
- Whether a confirmed word has a slip goes by the rules for suggestions: inputs keep the scores that
  they had when they were entered, each slip takes two inputs, and a started word only counts if words
  are completed. After a full beam, its best reading can differ from the one that was offered. A word
  with no reading at all teaches as it does with `max_slips` at 0.
- Nothing is learned from a confirmed word that's shorter than the input or can't be typed. A swipe
  teaches where the finger first came down, even if it trembled there.
- A center moves by at most 0.35 of its key's width and height. Other keys follow by a quarter, or by
  less if some of them would pass that limit, so that rarely used keys don't drift.
