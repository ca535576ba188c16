test "a domain has one spelling" {
  expect Domain.read(each("news.example", "News.EXAMPLE", "news.example."))
    == Domain.of("news.example")
}

test "what isn't a domain is refused" {
  text =
    each("", "news", "a..example", "-a.example", "a b.example", "http://a.example", "é.example")
  expect Domain.read(text) is none
}
