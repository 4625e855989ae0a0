// Laws that span several calls. This file is only here for its proofs, and users can't import it.

import ./nearkeys { Decoder, Input, Layout, Offset, Options, Point, Suggestion, Word }

fn enter(edit decoder: Decoder, input: Input) {
  match input {
    :tap(point) => decoder.tap(point)
    :press(key) => decoder.press(key)
    :swipe(path) => decoder.swipe(path)
  }
}

// Undoing an input restores the whole decoder, and so its suggestions. A refused one needs no
// undoing.
pub fn enter_then_undo(edit decoder: Decoder, input: Input, count: Size) {
  claim identical(decoder, old decoder)
  claim identical(decoder.suggestions(count), (old decoder).suggestions(count))

  enter(edit decoder, input)
  decoder.undo()
}

// It restores the suggestions even if the offsets were replaced in between.
pub fn undo_after_restoring(edit decoder: Decoder, input: Input, offsets: [Offset], count: Size) {
  claim identical(decoder.suggestions(count), (old decoder).suggestions(count))

  enter(edit decoder, input)
  decoder.restore_offsets(offsets) catch _ {}
  decoder.undo()
}

// A tap adds one key to the literal reading, and if it lands on any key, it's one that it landed
// on.
pub fn tap_is_read_literally(edit decoder: Decoder, point: Point) {
  require point.is_finite()

  spec keys = (old decoder).layout.keys
  spec touched = (old decoder).layout.key_at(point)

  claim succeeds and decoder.literal_keys() == (old decoder).literal_keys() + [touched]
  claim if keys.any(key => key.contains(point)) {
    decoder.literal_keys().last() is some(last) and keys[last].contains(point)
  }

  // The text that a person sees grows by that key's first letter, as it's written there.
  claim if (old decoder).literal() returns earlier and decoder.literal() returns text {
    text == earlier.bytes + keys[touched].reading()
  }

  decoder.tap(point)
}

// The literal reading doesn't depend on what's been learned.
pub fn offsets_leave_the_literal_alone(edit decoder: Decoder, offsets: [Offset]) {
  claim decoder.literal_keys() == (old decoder).literal_keys()
  claim decoder.literal() == (old decoder).literal()

  decoder.restore_offsets(offsets)
}

pub type Action = enter(Input) | undo | clear | confirm(Text) | restore(List<Offset>)

// Whatever a person does, they're only offered words that the caller gave.
pub fn suggestions_after(
  layout: Layout,
  words: [Word],
  options: Options,
  actions: [Action],
  count: Size,
) -> List<Suggestion> {
  claim if succeeds {
    every suggestion in result { words.any(word => word.text == suggestion.word) }
  }

  var decoder = Decoder(layout, words, options)
  for action in actions {
    // No action changes the vocabulary, and suggestions are only taken from it.
    invariant decoder.knows_only(words)

    match action {
      :enter(input) => enter(edit decoder, input) catch _ {}
      :undo => _ = decoder.undo()
      :clear => decoder.clear()
      :confirm(word) => _ = decoder.confirm(word)
      :restore(offsets) => decoder.restore_offsets(offsets) catch _ {}
    }
  }

  decoder.suggestions(count)
}
