// A reply is any number of indented lines, and then a last line that isn't indented.

pub fn body(lines: [Text]) -> Text { lines.map(line => "  {line}\n").join("") }

pub fn ok(message: Str, lines: [Text] = []) -> Text { "{body(lines)}OK {message}\n" }

pub fn conflict(message: Str, lines: [Text]) -> Text { "{body(lines)}CONFLICT {message}\n" }

pub fn refused(message: Str) -> Text { "ERR {message}\n" }

pub fn bye(message: Str) -> Text { "BYE {message}\n" }
