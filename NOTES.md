# Notes

## Open questions
- What is the literal reading of a key that has several letters, or of a swipe? We read a shared key
  as its first letter, and a swipe as the keys that it crosses.
- Should learned offsets change the literal reading? We say no: it follows the keys as they're drawn.
- Should confirming an unknown word add it to the vocabulary? We say no: the caller owns the vocabulary.

## Rules that must always hold
1. I'm never offered a word that isn't in the vocabulary.
2. I can always get exactly what I tapped, whatever the vocabulary holds and whatever has been learned.
3. Undoing a tap gives me back exactly the suggestions that I had before it.
4. However I type, learning never moves a key's center outside that key.
5. The word that best fits my input and its weight comes first, and no word is offered twice.
6. However large the vocabulary, no more hypotheses are kept for a tap than the beam allows.
7. Input that's refused changes nothing, and only a word that I confirm teaches the keyboard.
