import ./samples { declare, publish, second, seller }
import ./terms { SellerType }

fn reasons(
  relationship: Str,
  entries: [(Str, SellerType, Str)],
  variables: Str = "",
) -> List<Mismatch> {
  var register = Register()
  list = "ssp.example, 1, {relationship}\nssp.example, 1, {relationship}; regions=US"
  publish(edit register, "news.example", "{variables}\n{list}", 1)
  declare(edit register, "ssp", entries, 2)
  find(register, Domain("news.example"), seller("ssp/1"), second(3)).map(found => found.reason)
}

test "a direct seller's account has to be declared as the publisher's" {
  expect reasons("DIRECT", [("1", each(SellerType.publisher, SellerType.both), "news")]).is_empty()
  expect reasons("DIRECT", [("1", :publisher, "blog"), ("1", :publisher, "news")]).is_empty()
  expect reasons("DIRECT", [("2", :publisher, "news")]) == [:undeclared]
  expect reasons("DIRECT", [("1", :publisher, "blog")]) == [:wrong_holder]
  expect reasons("DIRECT", [("1", :publisher, "blog"), ("1", :intermediary, "news")])
    == [:wrong_seller_type]
}

test "a reseller's account has to be declared as some intermediary's" {
  expect reasons("RESELLER", [("1", each(SellerType.intermediary, SellerType.both), "adx")])
    .is_empty()
  expect reasons("RESELLER", []) == [:undeclared]
  expect reasons("RESELLER", [("1", :publisher, "news")]) == [:wrong_seller_type]
}

test "a direct seller's account may be the owner's, or a sales house's for any country" {
  named = "OWNERDOMAIN=group.example\nMANAGERDOMAIN=house.example,FR"
  for (name, right, wrong) in [
    ("group", SellerType.publisher, SellerType.intermediary),
    ("house", SellerType.intermediary, SellerType.publisher),
  ] {
    expect reasons("DIRECT", [("1", :both, name)], named).is_empty()
    expect reasons("DIRECT", [("1", :intermediary, "news"), ("1", right, name)], named).is_empty()
    expect reasons("DIRECT", [("1", wrong, name), ("1", :both, "blog")], named)
      == [:wrong_seller_type]
    expect reasons("DIRECT", [("1", right, name)]) == [:wrong_holder]
  }

  expect reasons("DIRECT", [("1", :both, "blog")], named) == [:wrong_holder]
  expect reasons("RESELLER", [("1", :publisher, "group")], named) == [:wrong_seller_type]
}
