// What a book is called, on the page and in mail.

pub fn with_edition(title: Str, edition: Str) -> Text {
  if edition.is_blank() { title } else { "{title} ({edition})" }
}
