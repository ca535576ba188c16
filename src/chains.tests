import ./samples { declare, offer, publish, second, seller }
import ./terms { SellerType }

// From second 10, ssp/1 is the publisher's, adx/2 is ssp's and net/3 is adx's.
fn market(list: Str) -> Register {
  var register = Register()
  declare(edit register, "ssp", [("1", :publisher, "news")], 1)
  declare(edit register, "adx", [("2", :intermediary, "ssp")], 2)
  declare(edit register, "net", [("3", :both, "adx")], 3)
  publish(edit register, "news.example", list, 10)
  register
}

fn list_with(first: Str = "", second_limits: Str = "", third: Str = "") -> Text {
  "ssp.example, 1, DIRECT; {first}\nadx.example, 2, RESELLER; {second_limits}\nnet.example, 3, RESELLER; {third}"
}

// Judges a video ad in the US.
fn judge(
  register: Register,
  chain: Str = "ssp/1 adx/2 net/3",
  at: Moment = second(15),
) -> (Int, Fault)? {
  first_bad_link(register, offer(chain), at).map(bad => (bad.link, bad.reason))
}

test "a chain within every limit passes, and so does each start of it" {
  register = market(list_with("resale=2; regions=US,CA", "resale=1; formats=video", "resale=0"))
  expect judge(register, each("ssp/1", "ssp/1 adx/2", "ssp/1 adx/2 net/3")) is none
}

test "each limit stops the link that breaks it" {
  expect judge(market(list_with("regions=CA"))) == (1, :region_not_allowed)
  expect judge(market(list_with("", "formats=banner"))) == (2, :format_not_allowed)
  expect judge(market(list_with("resale=0"))) == (2, :resale_not_allowed)
  expect judge(market(list_with("resale=1", "resale=9"))) == (3, :resale_not_allowed)
  expect judge(market(list_with("", "resale=0"))) == (3, :resale_not_allowed)
}

test "of several bad links, the first is named" {
  register = market(list_with("resale=1", "regions=DE", "formats=audio"))
  expect first_bad_link(register, offer("ssp/1 adx/2 net/3"), second(15))
    == BadLink { link: 2, seller: seller("adx/2"), reason: :region_not_allowed }
}

test "a seller has to be listed for its place in the chain, by this publisher" {
  var register = market(list_with())
  publish(edit register, "blog.example", "adx.example, 9, RESELLER", 11)
  expect judge(register, "ssp/1 adx/9") == (2, :not_listed)
  expect judge(register, "adx/2") == (1, :wrong_relationship)
  expect judge(register, "ssp/1 adx/2 ssp/1") == (3, :wrong_relationship)
}

test "two lines aren't combined into a grant that neither makes" {
  narrow = "ssp.example, 1, DIRECT; regions=US; formats=banner\nssp.example, 1, DIRECT; regions=CA; formats=video"
  expect judge(market(narrow), "ssp/1") == (1, :format_not_allowed)
  expect judge(market(list_with("resale=0") + "\nssp.example, 1, DIRECT; regions=CA"))
    == (2, :resale_not_allowed)
  expect judge(market(narrow + "\n" + list_with())) is none
}

test "each handoff needs the seller's own declaration" {
  var register = market(list_with())
  expect judge(register, "ssp/1 net/3") == (2, :wrong_holder)
  declare(edit register, "adx", [("2", :publisher, "ssp")], 11)
  expect judge(register) == (2, :wrong_seller_type)
  declare(edit register, "ssp", [], 12)
  expect judge(register) == (1, :undeclared)
  expect judge(register, at: second(10)) is none
}

test "a chain is judged by the time of its sale" {
  var register = market(list_with())
  publish(edit register, "news.example", "ssp.example, 1, DIRECT", 20)
  publish(edit register, "news.example", list_with(), 30)
  expect judge(register, at: second(10) - 1us) == (1, :not_listed)
  expect judge(register, at: each(second(10), second(20) - 1us, second(30))) is none
  expect judge(register, at: each(second(20), second(30) - 1us)) == (2, :not_listed)
}

test "changing a line's limits leaves no gap" {
  var register = market(list_with("regions=US"))
  publish(edit register, "news.example", list_with("regions=US,CA"), 20)
  expect judge(register, at: each(second(20) - 1us, second(20))) is none
}

// Judges a chain whose first seller has these lines, and is declared as group.example's.
fn judge_affiliated(
  variables: Str,
  seller_type: SellerType,
  lines: [Str],
  chain: Str = "ssp/1",
) -> (Int, Fault)? {
  first = lines.map(line => "ssp.example, 1, {line}").join("\n")
  var register = market("{variables}\n{first}\nadx.example, 2, RESELLER")
  declare(edit register, "ssp", [("1", seller_type, "group")], 11)
  judge(register, chain)
}

const as_owner = "OWNERDOMAIN=group.example"
const as_house = "MANAGERDOMAIN=group.example"

test "an owner's account needs a DIRECT line, and a publisher's type" {
  seller_type = each(SellerType.all)
  expect judge_affiliated(as_owner, seller_type, ["RESELLER"]) == (1, :wrong_relationship)
  expect judge_affiliated(as_owner, seller_type, ["DIRECT; regions=CA"]) == (1, :region_not_allowed)
  expect judge_affiliated(as_owner, seller_type, ["DIRECT"])
    == if seller_type is :intermediary { some((1, Fault.wrong_seller_type)) } else { none }
}

test "a sales house's account may have either line, and a narrow house doesn't restrict a wide one" {
  houses = each("{as_house},US", "{as_house},CA\n{as_house}", "{as_owner}\n{as_house}")
  seller_type = each(SellerType.intermediary, SellerType.both)
  expect judge_affiliated(houses, seller_type, [each("DIRECT", "RESELLER")], "ssp/1 adx/2") is none
  expect judge_affiliated(houses, :publisher, ["RESELLER"]) == (1, :wrong_relationship)
}

test "only a sales house lets a RESELLER line make up for a narrow DIRECT one" {
  lines = ["DIRECT; resale=0", "RESELLER"]
  expect judge_affiliated(as_house, :both, lines, "ssp/1 adx/2") is none
  expect judge_affiliated("{as_owner}\n{as_house},CA", :both, lines, "ssp/1 adx/2")
    == (2, :resale_not_allowed)

  narrow = ["DIRECT; regions=CA", "RESELLER; formats=audio"]
  expect judge_affiliated(as_house, :both, narrow) == (1, :format_not_allowed)
  expect judge_affiliated(as_owner, :both, narrow) == (1, :region_not_allowed)
}

test "an affiliation does nothing for a later seller" {
  (both, chain) = ("{as_owner}\n{as_house}", "ssp/1 adx/2 ssp/1")
  expect judge_affiliated(both, :both, ["DIRECT"], chain) == (3, :wrong_relationship)
  expect judge_affiliated(both, :both, ["RESELLER"], chain) == (3, :wrong_holder)
}
