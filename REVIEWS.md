# Reviews

## 2027-01-08, at 1f00843
I added the package to a new program, as README.md says, and tried it from there.
- 32,000 lists of suggestions matched a model of my own exactly. They mixed taps, presses and undos on
  small layouts, with many ties, shared keys, slips, started words, margins and counts from 0 up.
- On the README's keyboard, perfect taps, swipes and mixes of the two always offered the word, for
  1,000 words from each of two lists (105,000 and 200,000 words). Scaling or shifting the layout changed
  no first suggestion, and confirming perfect input moved no key.
- 20,000 taps in a word, a swipe of 300,000 points, a word of 200,000 letters, 2,500 keys and 20,000
  letters each took under a second. Ranking all 200,000 words with no bound on the beam took 3 s.
- I also tried extreme weights, margins and points, bad offsets in JSON, and text in several scripts.

### Bugs
**1. With a key for the Hindi letter ड़, pressing exactly the right keys offers nothing.**
- Input: `Layout.of_rows(["ल \u{95c} क ा ड"], 20.0, 30.0)`, default options, and the one word
  `"ल\u{95c}का"` ("boy"). Press keys 0, 1, 2 and 3.
- Right answer: that word, finished, at 0. Each key is marked with one character, and the word is those
  four characters. The literal reading equals it byte for byte.
- What happened: the list loads with no complaint, and nothing is offered. Pressing key 1 twice offers
  the word. Tapping the four centers offers it at -10.25, as only started.
- It goes the same way if the word is in the form that README.md advises, `"लड\u{93c}का"`. Confirming
  that after the four dead-center taps should move no key, but moves keys 1 and 2 by 0.07 of their
  width. Doing it seven times takes a key to the limit of 0.35.
- Presses also offer nothing for Bengali হয়েছে with a key for য় (U+09DF), and for Punjabi ਸ਼ਹਿਰ with
  one for ਸ਼ (U+0A36). These are everyday letters.

**2. Upgrading to the version with a margin can stop a caller from compiling.**
- Input: a program with `var cache = Map<Options, Decoder>()`, which builds and runs with the package at
  351be7f. Upgrade with `stet add`, and run `stet build`.
- Right answer: it still builds. The margin's ticket says that "callers needn't change anything", and
  rule 9 says that upgrading needs no extra step.
- What happened: `stet add` passes, and the build fails with "`Map` needs a key, and `Options` can't be
  one". The last closing note foresaw this, but README.md and NOTES.md don't mention it.

### For the owner to decide
- **Should a margin remove hopeless words behind a correction?** This is the open question in NOTES.md,
  and there's no limit to how bad such a word can be. With "because" and "pumpkins", `max_slips: 1` and
  `margin: 0.0`, tapping b e e c a u s e offers "because" at -7 and "pumpkins" at -67.031.
- **Should README.md advise a wider beam for more layouts?** It only does for two or three keys. With
  200,000 invented words, completion off and the default beam, perfect input never offered 3.5% of the
  words tried by presses on four keys, 8.4% by taps on those, or 14% by swipes on one row of a to z. On
  that row, with words taken from English source code, a perfect swipe of "distributions" put
  "discussions" first at -18.702. A beam of 8,000 put the right word first, at -7.151.
- **Should more marks count as an apostrophe?** If the only apostrophe key is the Ukrainian ʼ (U+02BC),
  pressing м ʼ я ч doesn't offer "м'яч" or "м’яч". With a ' key, pressing d o n ' t doesn't offer "don´t".
  Both lists load with no complaint.
- **Should a key be able to type several characters at once?** By the rule for "ch" in NOTES.md, the
  Arabic key لا types just one of its letters. So pressing س لا م doesn't offer "سلام", and reads as
  "سلم". A key marked ❤️, which is two characters, doesn't type that emoji in a word either.

Too small to count: NOTES.md says that a halfway margin is rounded up. 3.1245 is, but 0.5005 and 4.0005,
which a float can't hold exactly, are rounded down.

## 2027-01-08, at 12f1857
A second look at the same code, from a new program, where the review above didn't look.
- Real word lists in 30 languages, on their own alphabets: pressing the right keys offered each word
  tried (up to 4,000 a language), and confirming dead-center taps moved no key. Armenian և is typed as
  եվ, and not as եւ. A sweep of Unicode, as keys, in words and in both cases, showed nothing else that a
  real keyboard would meet, beyond bug 1 above.
- Swipes with noise, tremors and pauses, and on ring, split, doubled and shared-key layouts, or with keys
  of mixed sizes.
- Learning stayed steady over 3,000 words that each confirmed the first suggestion, right or wrong.
- 16 copies of one decoder gave the same answers in concurrent tasks, one after another, and built as
  JavaScript. Their offsets came back exactly from JSON.

Below, the keyboard is README.md's, with keys 20 by 30, and the words are `invented_words(200_000)` from
bench/trials.stet. "Common" means the 300 heaviest that have four letters or more.

### Bugs
**1. If a finger trembles on its first key, a perfect swipe after that often doesn't offer the word.**
- Input: default options, and one swipe. It starts at (50, 15), the center of e, and goes to (56, 15)
  and (44, 15) twelve times, which never leaves that key. Then it goes straight through the centers of
  e, v, a and w: (50, 15), (100, 75), (20, 45) and (30, 15).
- Right answer: "evaw" first. It's the 29th heaviest word, the path passes exactly its keys, and NOTES.md
  says that a swipe's "speed and pauses aren't used". By the package's own scores, which a beam of
  1,000 shows, it's at -46.259 and over 9 ahead of any other word.
- What happened: "eva" comes first at -60.801, and "evaw" isn't offered, however many I ask for.
- That start loses 143 of the 300 common words. The same trembling on the last key loses none, and nor
  does holding still. A smooth tremor of that size, at 6 Hz for two seconds, loses 128. It also loses 42
  of the 300 commonest in a list of just 10,769 English words, where "show" gives "allow".
- README.md does say that a full beam can drop the best word. I count this anyway, since it's the
  commonest words on the ordinary keyboard, and the package is meant for people who can't aim well.

### For the owner to decide
- **Should small keys that a swipe doesn't use make it worse?** I added keys of 10 by 15 above the
  letters, for digits and punctuation, and swiped the common words with an aim that's off by 0.35 of a
  key. With none or 25 of them, the right word was first 293 times in 300, and always offered. With 27,
  so that they outnumber the letters, it was first 273 times, and 7 weren't offered at all. With 27 keys
  of 7 by 10, that was 214 and 43. Neither README.md nor NOTES.md mentions this.
- **Should README.md advise a wider beam for slips on a phone keypad?** On `abc def`, `ghi jkl mno`,
  `pqrs tuv wxyz` with `max_slips: 1`, pressing the keys of "sabaulic" offers nothing, though "sabamulic"
  is one missed letter away. Of 1,000 words of six letters or more, drawn evenly from the list, 177
  weren't offered after one missed press. All were rare, and a beam of 2,000 lost none.
