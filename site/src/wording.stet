// The rules for length and spaces that a poster's title and a lookout's name share.

// In units of UTF-16, which is how a field counts.
pub const longest = 40

// SVG closes up a run of spaces and a canvas doesn't, so a poster never has one.
pub type Wording = Text where it == it.words().list().join(" ")

pub fn tidy(typed: Str) -> Wording { typed.words().list().join(" ") }

pub type Name = Wording where not it.is_blank() and it.utf16_size() <= longest

pub fn name_from(typed: Str) -> Name? { Name.of(tidy(typed)) }

expect name_from("  Kettle   & Co. #1 ") == "Kettle & Co. #1"
expect name_from(each("", "   ", "\t\n", "\u{a0}\u{200b}")) is none
expect name_from("鷹".repeat(40)) is not none and name_from("鷹".repeat(41)) is none
expect name_from("🦅".repeat(20)) is not none and name_from("🦅".repeat(20) + "a") is none
