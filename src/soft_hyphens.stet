// Pasted text may have soft hyphens, which staff can't see. They're taken out where text comes in:
// from each line of the file, and from --title.

const soft_hyphen = "\u{ad}"

pub type CleanText = Text where not it.contains(soft_hyphen)

pub fn remove(text: Str) -> CleanText { text.replace(soft_hyphen, "") }

pub fn are_all_of(word: Str) -> Bool { word.chars.all(c => c == '\u{ad}') }
