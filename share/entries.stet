// What people enter in forms. A form shows the message that follows each `where`, and the server
// tests it again.

pub type Name = Text
  where not it.is_blank() and it.char_count() <= 100, "Enter a name of up to 100 characters."

// A provider teaches courses. It's either one of our departments or an outside college.
pub type ProviderKind = department | college
