import ./samples { publish, second }

test "only one leading www. comes off, and only if that leaves a domain" {
  bare = each("news.example", "m.news.example", "www2.example", "a.www.example")
  expect bare_name(Domain("www.{bare}")) == Domain(bare)
  expect bare_name(Domain(bare)) is none
  expect bare_name(Domain(each("www.example", "www.www", "www.www.example"))) is none
}

type Account = a | b | c

// Each step is whether a second passes first, and the accounts of the name's next list.
test "a www name is separate from its first list's date, whatever it submits later" (
  steps: List<(Bool, List<Account>)>,
) {
  var register = Register(), now = 10, first: Int? = none
  publish(edit register, "www.news.exampl", "ssp.example, a, DIRECT", 0)
  publish(edit register, "www.news.example.a", "ssp.example, a, DIRECT", 0)
  for (waits, accounts) in steps {
    if waits { now += 1 }
    list = accounts.map(account => "ssp.example, {account.name}, DIRECT").join("\n")
    publish(edit register, "www.news.example", list, now)
    if first is none and not accounts.is_empty() { first = now }
  }

  for at in -1..=now + 1 {
    is_separate = first is some(date) and date <= at
    expect site_at(register, Domain("www.news.example"), second(at))
      == Domain(if is_separate { "www.news.example" } else { "news.example" })
  }
}
