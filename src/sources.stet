// A file's text, in the form that the rest of the tool reads.

// Only LF ends a line here: for comments, for positions and for the lines in a report. Every offset
// in a program is into this text.
pub type Source { pub readonly text: Text }

// Drops a byte-order mark, and turns each CR LF or bare CR into LF.
pub fn Source.new(text: Str) -> Source {
  Source { text: text.trim_prefix("\u{feff}").replace("\r\n", "\n").replace("\r", "\n") }
}

expect Source("\u{feff}a\r\nb\r\r\nc\n\r").text == "a\nb\n\nc\n\n"
