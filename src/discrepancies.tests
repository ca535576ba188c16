import ./samples { declare, publish, second, seller }
import ./terms { SellerType }

fn reasons(relationship: Str, entries: [(Str, SellerType, Str)]) -> List<Mismatch> {
  var register = Register()
  list = "ssp.example, 1, {relationship}\nssp.example, 1, {relationship}; regions=US"
  publish(edit register, "news.example", list, 1)
  declare(edit register, "ssp", entries, 2)
  find(register, Domain("news.example"), seller("ssp/1"), second(3)).map(found => found.reason)
}

test "a direct seller's account has to be declared as the publisher's" {
  expect reasons("DIRECT", [("1", each(SellerType.publisher, SellerType.both), "news")]).is_empty()
  expect reasons("DIRECT", [("1", :publisher, "blog"), ("1", :publisher, "news")]).is_empty()
  expect reasons("DIRECT", [("2", :publisher, "news")]) == [:undeclared]
  expect reasons("DIRECT", [("1", :publisher, "blog")]) == [:wrong_holder]
  expect reasons("DIRECT", [("1", :publisher, "blog"), ("1", :intermediary, "news")])
    == [:wrong_seller_type]
}

test "a reseller's account has to be declared as some intermediary's" {
  expect reasons("RESELLER", [("1", each(SellerType.intermediary, SellerType.both), "adx")])
    .is_empty()
  expect reasons("RESELLER", []) == [:undeclared]
  expect reasons("RESELLER", [("1", :publisher, "news")]) == [:wrong_seller_type]
}
