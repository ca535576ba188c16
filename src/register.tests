import error
import ./samples { publish, second, seller }

fn start_dates(register: Register, publisher: Str, account: Str) -> List<Moment> {
  history = register.authorizations.rows.get((Domain(publisher), seller(account))) else return []
  history.standing.values()
}

test "a reordered, repeated or respelled line keeps its start date" {
  var register = Register()
  publish(
    edit register,
    "news.example",
    "a.example, 1, DIRECT; regions=US,CA\nb.example, 2, RESELLER",
    1,
  )
  list = "c.example, 3, DIRECT\nB.example,2,reseller\na.example, 1, DIRECT; regions=ca us\nb.example, 2, RESELLER"
  publish(edit register, "news.example", list, 2)
  expect ["a/1", "b/2", "c/3"].flat_map(it => start_dates(register, "news.example", it))
    == [second(1), second(1), second(2)]
}

test "a line that's dropped or garbled ends, and starts afresh when it comes back" {
  var register = Register()
  publish(edit register, "news.example", "a.example, 1, DIRECT", 1)
  publish(edit register, "blog.example", "a.example, 1, DIRECT", 2)
  publish(edit register, "news.example", each("", "a.example, 1, DIRECT; region"), 3)
  expect start_dates(register, "news.example", "a/1").is_empty()
  publish(edit register, "news.example", "a.example, 1, DIRECT", 4)
  expect start_dates(register, "news.example", "a/1") == [second(4)]
  expect start_dates(register, "blog.example", "a/1") == [second(2)]
}

test "a revision is dated no earlier than the last, though the clock stands still or slips back" {
  var register = Register()
  publish(edit register, "news.example", "", 100)
  publish(edit register, "news.example", "a.example, 1, DIRECT", each(100, 40))
  expect start_dates(register, "news.example", "a/1") == [second(100)]
}

test "of two lists with the same date, the later one holds" {
  var register = Register()
  publish(edit register, "news.example", "a.example, 1, DIRECT\nb.example, 1, DIRECT", 100)
  publish(edit register, "news.example", "b.example, 1, DIRECT", 100)
  held = ["a/1", "b/1"].map(account => {
    register.authorizations.items_at(Domain("news.example"), seller(account), second(100)).size
  })

  expect held == [0, 1]
}

test "a list is refused while the clock is far behind the data" {
  var register = Register()
  publish(edit register, "news.example", "", 100)
  expect register.publish_list(Domain("news.example"), Listing {}, second(39)) fails error.Error {
    status: 503,
    ..,
  }
}

test "the dates that an earlier release saved count as every domain's own" {
  var register = Register { legacy_settled: second(100), legacy_revised: second(90) }
  register.settle(Domain("news.example"), second(50))
  publish(edit register, "news.example", "a.example, 1, DIRECT", 70)
  expect start_dates(register, "news.example", "a/1") == [second(100) + 1ms]
  expect register.dates(Domain("blog.example"))
    == Dates { settled: second(100), revised: second(90) }
}
