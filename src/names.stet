// The names that lists, declarations and sales share. Each has one spelling, so that comparing two
// of them can't be fooled by case or by a trailing dot.

// A website or an advertising system, in lower case. A subdomain is a different domain.
pub type Domain = distinct Text where is_domain(it)

const label_chars = ascii_set_where(c => c is 'a'..='z' | '0'..='9' | '-')

fn is_label(label: Str) -> Bool {
  1 <= label.size <= 63
    and label.bytes.all(c => label_chars.has(c))
    and not label.starts_with("-")
    and not label.ends_with("-")
}

fn is_domain(text: Str) -> Bool {
  text.size <= 253 and text.contains(".") and text.split('.').all(is_label)
}

pub Domain is Shown {
  fn text(self) -> Text { Text(self) }
}

pub Domain is FromText {
  misfit = "must be a domain, such as news.example"

  fn read(text: Str) -> Domain? { Domain.of(text.trim_suffix(".").lower_ascii()) }
}
