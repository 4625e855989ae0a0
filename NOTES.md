# Notes

## Rules that must always hold
1. I'm never offered a word that isn't in the vocabulary.
2. I can always get exactly what I tapped, whatever the vocabulary holds and whatever has been learned.
3. Undoing any input gives me back exactly the suggestions that I had, corrections included.
4. However I type, learning never moves a key's center outside that key.
5. Of the words that the beam keeps, the one that best fits my input and its weight comes first, and
   no word is offered twice.
6. However large the vocabulary, no more hypotheses are kept than the beam allows, for a tap or for
   any letter of a swipe. Its width applies to each number of slips separately.
7. Input that's refused changes nothing, and only a word that I confirm teaches the keyboard.
8. Nothing that I type ends my program in the middle of a word.
9. I can add the package to a new program as the README says, and run its example, with no error on
   the way. Upgrading passes too, and neither needs an extra step, option or grant.
10. I get each suggestion exactly as my list has it, and the literal reading exactly as my keys are
    marked.
11. A keyboard with one apostrophe key offers the same words with the same scores, and learns the
    same, whether that key is marked ', ’ or ʼ.
12. A Turkish keyboard offers the same words with the same scores, and learns the same, whether it's
    marked in capitals or in small letters.
13. Correcting only adds. For the same input and learned offsets, at any beam width, every word that I
    can be offered with `max_slips` at 0 is still offered if I ask for enough, with at least the same
    score.
14. No suggestion has more slips than I allowed, or more than one for every two inputs.
15. A margin only takes words away. Those that are left have the same scores and order as with no
    margin.
16. The best suggestion is never left out, however low it scores.
17. A keyboard offers and learns the same whether its letters are written composed or taken apart, on
    its keys or in the word that I confirm.
18. With the same offsets, digit and punctuation keys that no word uses never change what a swipe
    offers on a keyboard of letters.
19. Trembling inside a key, anywhere in a swipe, leaves me the word that I swiped, at the default beam.
    In a key that rule 18 covers, that only goes for trembling of up to 0.7 of a letter key.

## Other rules
- With `max_slips` at 0, each tap or press is exactly one letter. At 1 or 2, that many missed, extra,
  swapped or wrong inputs are corrected, at 7 off the score for each, unless the word has a swipe.
- A word is offered by the best of its readings that the beam kept: the highest score, then the fewest
  slips, then finished before started.
- Confirming a word whose best reading has a slip teaches nothing, unless it's the literal reading.
  That's the best of all its readings, whatever the beam kept, so after a full beam it can differ from
  the one that was offered.
- That reading goes by the rules for suggestions: inputs keep the scores that they had when they were
  entered, each slip takes two inputs, and a started word only counts if words are completed. A word
  with no reading at all teaches as it does with `max_slips` at 0.
- With a `margin`, a word that scores more than that below the best suggestion is left out, unless the
  same margin would let it be offered with `max_slips` at 0. Rule 13 wins, however hopeless the word.
- A margin takes words from the list of as many as I asked for, and no later word fills the gap. So
  asking for more can lengthen a list that wasn't full, by a word that rule 13 keeps.
- A margin that's halfway between two thousandths is rounded up.
- A key marked "ch" types c or h. A key that lists marks types each of them, except that two which NFC
  composes are one, and so are two that Unicode has as one character if they're alone on the key.
- A shared key reads literally as its first letter, and a swipe as the keys that it crosses.
- The literal reading follows the keys as drawn, whatever has been learned.
- A key's literal reading keeps its case, and any marks on its first letter that don't compose. A key
  that only has marks, such as vowel signs, reads as the first of them, composed or not.
- A confirmed word counts as the literal reading if they only differ in how accents are composed, or
  in the ways of rules 11 and 12. For that, a Turkish i and ı are alike when they have an accent.
- Confirming an unknown word doesn't add it to the vocabulary.
- A word's other marks like an apostrophe, such as ‘ and ʼ, are typed as ' is, unless they have a key.
  The ´ in "don´t" isn't one of them. It's a symbol, and is left out if it has no key.
- On a Turkish layout, any accented i or I with no key, such as Î or í, is typed as the dotted letter.
- A word that's listed twice gets the sum of its weights. "US" and "us" are different words.
- Equal scores go to the heavier word, and then to the text that sorts first by its bytes.
- A started word has to be about 55 times as heavy to beat a finished one. A word isn't completed
  straight after a swipe, but is again once a tap or a press follows.
- A tap can stand for any letter, and all misses of about two keys or more cost the same. A press
  only stands for its own key's letters, or else it's a slip.
- A tap that's on no key reads literally as the key with the nearest edge. Where keys overlap, the
  nearest center wins. Ties go to the earlier key.
- A swipe's distances are measured in the median width and height of the keys that have a letter or a
  vowel sign, or of all the keys if none has. ʼ counts as punctuation.
- A swipe is read every quarter of a key, so its literal reading may miss a clipped corner or a very
  narrow key. One that's over 100 keys long is read more coarsely. Its speed and pauses aren't used.
- Trembling is only taken out for scoring. It's in the literal reading, and counts toward that
  reading's 100 keys. A swipe still teaches where the finger first came down.
- After a tap, the beam always keeps the prefix that fits best with each number of slips, however rare
  its words are. After a swipe, it first keeps the best whole word that was followed to its end.
- A center moves by at most 0.35 of its key's width and height. Other keys follow by a quarter, or by
  less if some of them would pass that limit, so that rarely used keys don't drift.
- Nothing is learned from a press, from a touch that's over a key from its target, or from a confirmed
  word that's shorter than the input or can't be typed. A swipe teaches only where it began, and
  input after it teaches nothing.
- A point that isn't finite is refused, and so is a swipe that's empty or whose length overflows.
