// Compares the running server's verdicts and previews with those of model.tests.
import time
import server/scenarios { day, kill, start, TestClient, wait }
import ./model { Account, Deal, Line, Model, Site, Sold, volume_json }
import ./scenes {
  declare, declare_all, manage_everything, preview, record, sale_json, submit_list, with_server,
}

table Lateness | delay: Duration {
  prompt       | 0s
  hours_late   | 12h
  days_late    | 36h
}

type Action =
  | list_all_but(Site, List<Line>)
  | ssp_declares(Account)
  | adx_declares(Bool)
  | sell(Lateness)
  | next_day
  | crash

type Actions = List<Action> where it.size <= 8

fn act(edit expected: Model, admin: TestClient, action: Action) {
  match action {
    :list_all_but(site, dropped) => {
      lines = Line.all.filter(line => not dropped.has(line))
      list = "net.example, 1, DIRECT\n" + lines.map(line => line.text).join("\n")
      expect submit_list(admin, site.label, list).status() == 200
      expected.lists.push((Clock.now(), site, lines))
    }
    :ssp_declares(account) => {
      holders = if account is :publishers_own { "news blog www.news" } else { "group" }
      entries = holders.words().map(name => (1, Text(account.seller_type), Text(name)))
      expect declare_all(admin, "ssp", entries).status() == 200
      expected.ssp_declares.push((Clock.now(), account))
    }
    :adx_declares(does) => {
      expect declare(admin, "adx", "INTERMEDIARY", if does { "ssp" } else { "net" }).status() == 200
      expected.adx_declares.push((Clock.now(), does))
    }
    :sell(lateness) => sell_every_deal(edit expected, admin, Clock.now() - lateness.delay)
    :next_day => wait(day)
    :crash => {
      kill()
      start([])
    }
  }

  wait(1s)
}

// The batch is sent twice, as by a client that lost the first reply.
fn sell_every_deal(edit expected: Model, admin: TestClient, at: Moment) {
  first = expected.sales.size
  for n in first..first + 12 {
    sent_as = Site.all[n % 3]
    deal = Deal { site: expected.site_for(sent_as, at), is_in_us: n % 6 < 3, is_resold: n % 12 < 6 }
    bad_link = expected.bad_link(deal, expected.list_at(deal.site, at), at)
    expected.sales.push(Sold { sent_as, deal, at, impressions: 1 + n * n, bad_link })
  }

  for _ in 0..2 { send_sales(expected, admin, first) }
}

// Sends the model's sales from `first` on, and compares their verdicts.
fn send_sales(expected: Model, admin: TestClient, first: Int) {
  var batch = List<Text>()
  for n in first..expected.sales.size {
    Sold { sent_as, deal, at, impressions, .. } = expected.sales[n]
    id = if sent_as is :www_news { "w{n / 3}" } else { "{n / 3}" }
    chain = if deal.is_resold { "ssp adx" } else { "ssp" }
    country = if deal.is_in_us { "US" } else { "CA" }
    batch.push(sale_json(sent_as.label, id, chain, impressions, at, country))
  }

  reply = record(admin, batch)
  for index, sold in expected.sales[first..] {
    expect reply.json_at("results.{index}.passed") == "{sold.bad_link is none}"
    if sold.bad_link is some(link) {
      expect reply.int_at("results.{index}.first_bad_link.link") == link
    }
  }
}

fn compare_previews(
  expected: Model,
  admin: TestClient,
  site: Site,
  first_day: time.Date,
  proposed: [Line],
) {
  (now, query) = (Clock.now(), "?first_day={first_day}")
  open = expected.open_sales(site, first_day, now)
  expect preview(admin, site.label, "net", query).json_at("open") == volume_json(open)
  if expected.list_at(site, now).any(line => line is :adx | :adx_in_us) {
    expect preview(admin, site.label, "adx", query).json_at("affected")
      == volume_json(open.filter(sold => sold.deal.is_resold))
  }

  path = "/publishers/{site.label}.example/previews/list{query}"
  var list = proposed.map(line => line.text).join("\n")
  if proposed.all(line => line is :garbled | :owner | :house_in_us) {
    expect admin.post(path, list, :text).status() == 422
    list += "\nnet.example, 1, DIRECT"  // No deal goes through it.
  }

  reply = admin.post(path, list, :text)
  cut_off = open.filter(sold => expected.bad_link(sold.deal, proposed, now) is not none)
  expect reply.json_at("affected") == volume_json(cut_off)

  offers = cut_off.group_by(sold => sold.deal).values()
  expect reply.int_at("offer_count") == offers.size
  lost_by_ssp = cut_off.filter(sold => expected.bad_link(sold.deal, proposed, now) == 1)
  lost_by_adx = cut_off.filter(sold => sold.deal.is_resold)
  sellers = [lost_by_adx, lost_by_ssp].filter(sales => not sales.is_empty())
  for (field, groups) in [("largest_offers", offers), ("sellers", sellers)] {
    found =
      List.filled_by(reply.int_at("{field}.size"), index => reply.json_at("{field}.{index}.volume"))
    expect found == groups
      .sorted_by(sales => -sales.sum(sold => sold.impressions))
      .map(sales => volume_json(sales))
  }
}

test "verdicts and previews agree with a plain model" (
  account: Account,
  actions: Actions,
  proposed: List<Line>,
) with scenarios {
  set_time_limit(120s)
  with_server(() => {
    admin = manage_everything(["news", "www.news", "blog", "ssp", "adx"])
    var expected = Model {}
    opening: List<Action> = [
      :ssp_declares(account),
      :adx_declares(true),
      :list_all_but(:news, []),
      :list_all_but(:blog, []),
      :sell(:prompt),
      :next_day,
    ]
    for action in opening + actions { act(edit expected, admin, action) }
    send_sales(expected, admin, 0)
    for site in Site.all.filter(site => expected.site_for(site, Clock.now()) == site) {
      for days_back in [0, 1, 29] {
        compare_previews(expected, admin, site, time.date(Clock.now() - day * days_back), proposed)
      }
    }
  })
}
