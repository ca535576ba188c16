import tasks
import ./ads_txt
import ./samples { declare, offer, publish, second, seller }

const news = Domain("news.example")

fn market(list: Str) -> Register {
  var register = Register()
  declare(edit register, "ssp", [("1", :publisher, "news"), ("2", :publisher, "news")], 1)
  declare(edit register, "adx", [("1", :intermediary, "ssp")], 2)
  declare(edit register, "net", [("1", :intermediary, "adx")], 3)
  publish(edit register, "news.example", list, 10)
  register
}

// Each offer has a digit of its own, so a total shows which offers are in it.
fn past_sales() -> List<Traffic> {
  offers = [
    offer("ssp/1"),
    offer("ssp/1 adx/1"),
    offer("ssp/1 adx/1 net/1"),
    offer("ssp/2 adx/1"),
    offer("ssp/1 adx/1", "CA"),
  ]
  List.filled_by(offers.size, i => Traffic {
    offer: offers[i],
    volume: Volume { sales: 1, impressions: 10.pow(i) },
  })
}

fn listing_of(list: Str) -> Listing { ads_txt.read_list(ads_txt.split_lines(list.bytes)).listing }

fn preview(list: Str, proposed: Str) -> Impact {
  of_list(market(list), news, listing_of(proposed), second(20), past_sales()) catch e {
    panic("{e}")
  }
}

const full =
  "ssp.example,1,DIRECT\nssp.example,2,DIRECT\nadx.example,1,RESELLER\nnet.example,1,RESELLER"

test "withdrawing a seller cuts off everyone after it" {
  impact = preview(full, full.replace("adx.example,1,RESELLER", ""))
  expect impact.open == Volume { sales: 5, impressions: 11_111 }
  expect impact.affected == Volume { sales: 4, impressions: 11_110 }
  expect impact.losses().map(loss => (loss.seller, loss.volume.impressions))
    == [(seller("adx/1"), 11_110), (seller("net/1"), 100)]
}

test "a narrower limit cuts off only what's outside it" {
  expect preview(full, full.replace("1,DIRECT", "1,DIRECT;regions=US")).affected.impressions
    == 10_000
  expect preview(full, full.replace("1,DIRECT", "1,DIRECT;resale=1")).affected.impressions == 100
  expect preview(full, full.replace("1,DIRECT", "1,DIRECT;formats=video")).affected == Volume {}
}

test "a chain that loses two links is counted once" {
  expect preview(full, "").affected.impressions == 11_111
}

test "what's already cut off isn't counted again" {
  impact = preview(full.replace("net.example,1,RESELLER", ""), "")
  expect impact.open.impressions == 11_011 and impact.affected.impressions == 11_011
}

test "a grant that another line backs up has nothing at stake" {
  register = market(full + "\nadx.example,1,RESELLER;regions=US")
  found =
    stakes(register, second(20), past_sales()).filter((grant, _) => grant.seller == seller("adx/1"))
  expect found.values() == [Volume { sales: 1, impressions: 10_000 }]
}

const spare_lines: List<Text> = [
  "ssp.example,1,DIRECT",
  "ssp.example,1,DIRECT;resale=1",
  "ssp.example,1,DIRECT;regions=US",
  "ssp.example,2,DIRECT",
  "adx.example,1,RESELLER;regions=US",
  "adx.example,1,RESELLER;resale=0",
  "adx.example,1,DIRECT",
  "net.example,1,RESELLER",
]

test "in every list, a grant's stake is what a preview of withdrawing it reports" {
  for choice in 0..1 << spare_lines.size {
    var lines = List<Text>()
    for index, line in spare_lines {
      if (choice >> index) % 2 == 1 { lines.push(line) }
    }

    register = market(lines.join("\n"))
    found = stakes(register, second(20), past_sales())
    listing = register.listing(news)
    for grant in listing.grants {
      rest = Listing { ..listing, grants: listing.grants.filter(other => other != grant) }
      expect (found.get(grant) else Volume {})
        == of_list(register, news, rest, second(20), past_sales()).affected
    }
  }
}

// Reports ask about each link of each offer, so a copy of a seller's history each time adds up to
// minutes. The limit on memory catches that on any machine, as one on time wouldn't.
test "asking about an offer doesn't copy the authorizations that have ended" {
  var register = market(List.filled_by(999, n => "ssp.example,1,DIRECT;resale={n}").join("\n"))
  publish(edit register, "news.example", "ssp.example,1,DIRECT;regions=US", 11)
  (at_stake, bad_link) = tasks.isolated(
    limits: tasks.Limits { memory: 32 << 10 },
    () => (
      stakes(register, second(20), past_sales()).values(),
      chains.first_bad_link(register, offer("ssp/1", "CA"), second(20)),
    ),
  )

  expect at_stake == [Volume { sales: 1, impressions: 1 }]
  expect bad_link?.reason == :region_not_allowed
}
