// The names of groups and chromosomes are bytes, which needn't be UTF-8 or safe for a terminal.
import printf

// Different names may be printed alike, so this is no way to compare them.
pub fn printable(name: [u8]) -> Text { printf.replace_control_chars(name.utf8_lossy()) }
