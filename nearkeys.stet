// Decodes uncertain taps, shared-key presses or a swipe into ranked words, on any keyboard layout.

pub module

import ./src/layout as layouts
import ./src/vocabulary as vocabularies

pub type Point = layouts.Point
pub type Key = layouts.Key
pub type Layout = layouts.Layout
pub type LayoutError = layouts.LayoutError
pub type Word = vocabularies.Word
pub type VocabularyError = vocabularies.VocabularyError
