// A row of symbol keys. It isn't a .tests file, since test/large_vocabulary.stet uses it too.

import nearkeys { Key, Layout, Point }

pub const symbols = `1234567890!@#$%^&*()-_=+[]{`

// Adds a row of keys above a layout, one for each of the symbols.
pub fn with_symbols(layout: Layout, width: F64, height: F64) -> Layout {
  var keys = copy layout.keys
  for column, symbol in symbols.char_list() {
    center = Point { x: (F64(column) + 0.5) * width, y: -height / 2.0 }
    keys.push(Key { letters: "{symbol}", center, width, height })
  }

  Layout(keys)
}
