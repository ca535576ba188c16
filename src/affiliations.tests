import ./samples { owner, sales_house, second }

const news = Domain("news.example")

test "the history has owners first, and then goes by domain, region and start" {
  var affiliations = Affiliations()
  lists: List<List<Affiliation>> = [
    [sales_house("b", "FR"), sales_house("b", "DE"), owner("z")],
    [sales_house("b", "FR"), sales_house("b"), owner("y")],
    [sales_house("aa", "US"), sales_house("b", "FR"), owner("z")],
  ]
  for at, list in lists { affiliations.republish(news, Set.of(list), second(at)) }

  expect affiliations.spans(news, none).map(span => (span.item, span.since)) == [
    (owner("y"), second(1)),
    (owner("z"), second(0)),
    (owner("z"), second(2)),
    (sales_house("aa", "US"), second(2)),
    (sales_house("b"), second(1)),
    (sales_house("b", "DE"), second(0)),
    (sales_house("b", "FR"), second(0)),
  ]
  for at, list in lists {
    expect Set.of(affiliations.spans(news, second(at)).map(span => span.item)) == Set.of(list)
  }

  expect affiliations.spans(Domain("z.example"), none).is_empty()
}
