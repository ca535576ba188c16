test "a domain has one spelling" {
  expect Domain.read(each("news.example", "News.EXAMPLE", "news.example."))
    == Domain.of("news.example")
}

test "what isn't a domain is refused" {
  text =
    each("", "news", "a..example", "-a.example", "a b.example", "http://a.example", "é.example")
  expect Domain.read(text) is none
}

test "a region is a real country's code, in either case" {
  expect Region.read(each("gb", "GB"))?.text() == "GB"
  expect Region.read(each("", "G", "UK", "EU", "GBR")) is none
}
