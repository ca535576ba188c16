import tasks
import ./ads_txt
import ./samples { declare, offer, publish, second, seller }
import ./terms { SellerType }

const news = Domain("news.example")

fn market(list: Str) -> Register {
  var register = Register()
  declare(edit register, "ssp", [("1", :publisher, "news"), ("2", :publisher, "news")], 1)
  declare(edit register, "adx", [("1", :intermediary, "ssp")], 2)
  declare(edit register, "net", [("1", :intermediary, "adx")], 3)
  publish(edit register, "news.example", list, 10)
  register
}

// Each offer has a digit of its own, so a total shows which offers are in it.
fn past_sales() -> List<Traffic> {
  offers = [
    offer("ssp/1"),
    offer("ssp/1 adx/1"),
    offer("ssp/1 adx/1 net/1"),
    offer("ssp/2 adx/1"),
    offer("ssp/1 adx/1", "CA"),
  ]
  List.filled_by(offers.size, i => Traffic {
    offer: offers[i],
    volume: Volume { sales: 1, impressions: 10.pow(i) },
  })
}

fn listing_of(list: Str) -> Listing { ads_txt.read_list(ads_txt.split_lines(list.bytes)).listing }

fn preview(list: Str, proposed: Str) -> Impact {
  of_list(market(list), news, listing_of(proposed), second(20), past_sales()) catch e {
    panic("{e}")
  }
}

const full =
  "ssp.example,1,DIRECT\nssp.example,2,DIRECT\nadx.example,1,RESELLER\nnet.example,1,RESELLER"

test "withdrawing a seller cuts off everyone after it" {
  impact = preview(full, full.replace("adx.example,1,RESELLER", ""))
  expect impact.open == Volume { sales: 5, impressions: 11_111 }
  expect impact.affected == Volume { sales: 4, impressions: 11_110 }
  expect impact.losses().map(loss => (loss.seller, loss.volume.impressions))
    == [(seller("adx/1"), 11_110), (seller("net/1"), 100)]
}

test "a narrower limit cuts off only what's outside it" {
  expect preview(full, full.replace("1,DIRECT", "1,DIRECT;regions=US")).affected.impressions
    == 10_000
  expect preview(full, full.replace("1,DIRECT", "1,DIRECT;resale=1")).affected.impressions == 100
  expect preview(full, full.replace("1,DIRECT", "1,DIRECT;formats=video")).affected == Volume {}
}

test "a chain that loses two links is counted once" {
  expect preview(full, "").affected.impressions == 11_111
}

test "what's already cut off isn't counted again" {
  impact = preview(full.replace("net.example,1,RESELLER", ""), "")
  expect impact.open.impressions == 11_011 and impact.affected.impressions == 11_011
}

test "a grant that another line backs up has nothing at stake" {
  register = market(full + "\nadx.example,1,RESELLER;regions=US")
  found = grant_stakes(register, second(20), past_sales())
    .filter((grant, _) => grant.seller == seller("adx/1"))
  expect found.values() == [Volume { sales: 1, impressions: 10_000 }]
}

const spare_lines: List<Text> = [
  "ssp.example,1,DIRECT",
  "ssp.example,1,DIRECT;resale=1",
  "ssp.example,1,DIRECT;regions=US",
  "ssp.example,2,DIRECT",
  "adx.example,1,RESELLER;regions=US",
  "adx.example,1,RESELLER;resale=0",
  "adx.example,1,DIRECT",
  "net.example,1,RESELLER",
]

fn every_list_of(lines: [Text]) -> List<Text> {
  var lists: List<Text> = [""]
  for line in lines { lists += lists.map(list => "{list}\n{line}") }

  lists
}

fn compare_stakes_with_previews(register: Register) {
  (listing, now, sales) = (register.listing(news), second(20), past_sales())
  by_grant = grant_stakes(register, now, sales)
  for grant in listing.grants {
    rest = Listing { ..listing, grants: listing.grants.filter(other => other != grant) }
    expect (by_grant.get(grant) else Volume {})
      == of_list(register, news, rest, now, sales).affected
  }

  by_affiliation = affiliation_stakes(register, now, sales)
  for ended in listing.affiliations {
    rest = Listing { ..listing, affiliations: listing.affiliations.filter(other => other != ended) }
    expect (by_affiliation.get(ended) else Volume {})
      == of_list(register, news, rest, now, sales).affected
  }
}

test "in every list, a grant's stake is what a preview of withdrawing it reports" {
  for list in every_list_of(spare_lines) { compare_stakes_with_previews(market(list)) }
}

const overlapping_lines: List<Text> = [
  "OWNERDOMAIN=group.example",
  "MANAGERDOMAIN=group.example",
  "MANAGERDOMAIN=group.example,US",
  "MANAGERDOMAIN=house.example,CA",
  "ssp.example,1,DIRECT;resale=0",
  "ssp.example,1,RESELLER",
  "adx.example,1,RESELLER",
]

test "stakes match previews when affiliations and lines back each other up" {
  seller_type = each(SellerType.all)
  other_holder = each("news", "house", "blog")
  for list in every_list_of(overlapping_lines) {
    var register = market(list)
    declare(edit register, "ssp", [("1", seller_type, "group"), ("1", :both, other_holder)], 11)
    compare_stakes_with_previews(register)
  }
}

// Reports ask about each link of each offer, so a copy of a seller's history each time adds up to
// minutes. The limit on memory catches that on any machine, as one on time wouldn't.
test "asking about an offer doesn't copy the authorizations that have ended" {
  var register = market(List.filled_by(999, n => "ssp.example,1,DIRECT;resale={n}").join("\n"))
  publish(edit register, "news.example", "ssp.example,1,DIRECT;regions=US", 11)
  (at_stake, bad_link) = tasks.isolated(
    limits: tasks.Limits { memory: 32 << 10 },
    () => (
      grant_stakes(register, second(20), past_sales()).values(),
      chains.first_bad_link(register, offer("ssp/1", "CA"), second(20)),
    ),
  )

  expect at_stake == [Volume { sales: 1, impressions: 1 }]
  expect bad_link?.reason == :region_not_allowed
}
