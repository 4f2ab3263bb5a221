// Small pieces of English.

// Writes items as in "Foxes, Hawks and Owls".
pub fn list(items: [Text], conjunction: Str = "and") -> Text {
  if items.size <= 1 { return items.join("") }

  "{items[..items.size - 1].join(", ")} {conjunction} {items[items.size - 1]}"
}
