// Laws that span several calls. This file is only here for its proofs, and users can't import it.

import ./nearkeys { Decoder, Input, Layout, Offset, Options, Point, Suggestion, Word }

fn enter(edit decoder: Decoder, input: Input) {
  match input {
    :tap(point) => decoder.tap(point)
    :press(key) => decoder.press(key)
    :swipe(path) => decoder.swipe(path)
  }
}

// Undoing an input restores the whole decoder, and so its suggestions. A refused one needs no
// undoing.
pub fn enter_then_undo(edit decoder: Decoder, input: Input, count: Size) {
  claim identical(decoder, old decoder)
  claim identical(decoder.suggestions(count), (old decoder).suggestions(count))

  enter(edit decoder, input)
  decoder.undo()
}

// It restores the suggestions even if the offsets were replaced in between.
pub fn undo_after_restoring(edit decoder: Decoder, input: Input, offsets: [Offset], count: Size) {
  claim identical(decoder.suggestions(count), (old decoder).suggestions(count))

  enter(edit decoder, input)
  decoder.restore_offsets(offsets) catch _ {}
  decoder.undo()
}

// A tap adds one key to the literal reading, and if it lands on any key, it's one that it landed
// on.
pub fn tap_is_read_literally(edit decoder: Decoder, point: Point) {
  require point.is_finite()

  spec keys = (old decoder).layout.keys
  spec touched = (old decoder).layout.key_at(point)

  claim succeeds and decoder.literal_keys() == (old decoder).literal_keys() + [touched]
  claim if keys.any(key => key.contains(point)) {
    decoder.literal_keys().last() is some(last) and keys[last].contains(point)
  }

  // The text that a person sees grows by that key's first letter, as it's written there.
  claim if (old decoder).literal() returns earlier and decoder.literal() returns text {
    text == earlier.bytes + keys[touched].reading()
  }

  decoder.tap(point)
}

// The literal reading doesn't depend on what's been learned.
pub fn offsets_leave_the_literal_alone(edit decoder: Decoder, offsets: [Offset]) {
  claim decoder.literal_keys() == (old decoder).literal_keys()
  claim decoder.literal() == (old decoder).literal()

  decoder.restore_offsets(offsets)
}

pub type Action = enter(Input) | undo | clear | confirm(Text) | restore(List<Offset>)

fn perform(edit decoder: Decoder, action: Action) {
  match action {
    :enter(input) => enter(edit decoder, input) catch _ {}
    :undo => _ = decoder.undo()
    :clear => decoder.clear()
    :confirm(word) => _ = decoder.confirm(word)
    :restore(offsets) => decoder.restore_offsets(offsets) catch _ {}
  }
}

// Whatever a person does, they're only offered words that the caller gave.
pub fn suggestions_after(
  layout: Layout,
  words: [Word],
  options: Options,
  actions: [Action],
  count: Size,
) -> List<Suggestion> {
  claim if succeeds {
    every suggestion in result { words.any(word => word.text == suggestion.word) }
  }

  var decoder = Decoder(layout, words, options)
  for action in actions {
    // No action changes the vocabulary, and suggestions are only taken from it.
    invariant decoder.knows_only(words)

    perform(edit decoder, action)
  }

  decoder.suggestions(count)
}

// Correcting only adds. Whatever a person does, a word that they'd be offered with no corrections
// is still offered, at no lower a score, if they ask for enough. With no margin, that's whenever
// the list isn't full.
pub fn suggestions_with_and_without_corrections(
  layout: Layout,
  words: [Word],
  options: Options,
  actions: [Action],
  count: Size,
  uncorrected_count: Size,
) -> (List<Suggestion>, List<Suggestion>) {
  claim if succeeds and (count > words.size or (options.margin is none and result.0.size < count)) {
    every wanted in result.1 {
      result.0.any(it => it.word == wanted.word and it.score >= wanted.score)
    }
  }

  var decoder = Decoder(layout, words, options)
  var uncorrected = Decoder(layout, words, Options { ..options, max_slips: 0 })
  for action in actions {
    // Both have the same beams for no slips.
    invariant decoder.adds_corrections_to(uncorrected) and decoder.knows_only(words)

    perform_with_and_without_corrections(edit decoder, edit uncorrected, action)
  }

  proof nearkeys.plain_words_are_spared(decoder, uncorrected, count, uncorrected_count)
  (decoder.suggestions(count), uncorrected.suggestions(uncorrected_count))
}

fn perform_with_and_without_corrections(
  edit decoder: Decoder,
  edit uncorrected: Decoder,
  action: Action,
) {
  proved require decoder.adds_corrections_to(uncorrected)

  claim decoder.adds_corrections_to(uncorrected)

  if action is :enter(input) {
    return enter_with_and_without_corrections(edit decoder, edit uncorrected, input)
  }

  perform(edit decoder, action)
  perform(edit uncorrected, action)

  // The two may learn differently from a word, and the rule is about equal offsets.
  uncorrected.restore_offsets(decoder.offsets) catch _ {}
}

fn enter_with_and_without_corrections(
  edit decoder: Decoder,
  edit uncorrected: Decoder,
  input: Input,
) {
  proved require decoder.adds_corrections_to(uncorrected)

  claim decoder.adds_corrections_to(uncorrected)

  enter(edit decoder, input) catch _ {}
  enter(edit uncorrected, input) catch _ {}
}

// A margin only takes words away, and never the best. Whatever a person does, those that are left
// have the same scores and order as with no margin and the same offsets.
pub fn suggestions_with_and_without_margin(
  layout: Layout,
  words: [Word],
  options: Options,
  actions: [Action],
  count: Size,
) -> (List<Suggestion>, List<Suggestion>) {
  claim if succeeds { nearkeys.is_part_of(result.0, result.1) }
  claim if succeeds { identical(result.0.first(), result.1.first()) }

  var decoder = Decoder(layout, words, options)
  var marginless = Decoder(layout, words, Options { ..options, margin: none })
  for action in actions {
    // Both have the same beams and the same literal reading.
    invariant decoder.adds_margin_to(marginless)

    perform_with_and_without_margin(edit decoder, edit marginless, action)
  }

  proof nearkeys.margin_only_takes_away(decoder, marginless, count)
  (decoder.suggestions(count), marginless.suggestions(count))
}

fn perform_with_and_without_margin(
  edit decoder: Decoder,
  edit marginless: Decoder,
  action: Action,
) {
  proved require decoder.adds_margin_to(marginless)

  claim decoder.adds_margin_to(marginless)

  if action is :enter(input) {
    enter(edit decoder, input) catch _ {}
    enter(edit marginless, input) catch _ {}
    return
  }

  perform(edit decoder, action)
  perform(edit marginless, action)

  // That the two learn the same from a word is only tested.
  marginless.restore_offsets(decoder.offsets) catch _ {}
}
