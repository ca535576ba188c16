// A plain model of a small exchange, written from README.md, which model_comparison.tests compares
// with the server. It mustn't call the server's code. All the publishers sell through account 1 at
// ssp.example, which may resell through account 1 at adx.example. Their lists may name
// group.example as their owner and as a sales house.
import time { Date }

// Its domain is LABEL.example.
pub table Site | label: Str {
  news         | "news"
  blog         | "blog"
  www_news     | "www.news"
}

pub table Line  | text: Str {
  ssp           | "ssp.example, 1, DIRECT"
  ssp_in_us     | "ssp.example, 1, DIRECT; regions=US"
  ssp_no_resale | "ssp.example, 1, DIRECT; resale=no"
  ssp_resells   | "ssp.example, 1, RESELLER"
  owner         | "OWNERDOMAIN=group.example"
  house_in_us   | "MANAGERDOMAIN=group.example,US"
  adx           | "adx.example, 1, RESELLER"
  adx_in_us     | "adx.example, 1, RESELLER; regions=US"
  garbled       | "adx.example, 1, RESELLER; regoins=US"
}

// Whose the account at ssp.example is declared to be.
pub table Account   | seller_type: Str {
  publishers_own    | "PUBLISHER"
  groups_own        | "PUBLISHER"
  groups_for_others | "INTERMEDIARY"
  groups_for_both   | "BOTH"
}

pub data Deal { site: Site, is_in_us: Bool, is_resold: Bool }
pub data Sold { sent_as: Site, deal: Deal, at: Moment, impressions: Int, bad_link: Int? }

pub data Model {
  lists: List<(Moment, Site, List<Line>)> = [],
  ssp_declares: List<(Moment, Account)> = [],
  adx_declares: List<(Moment, Bool)> = [],
  sales: List<Sold> = [],
}

pub fn Model.list_at(self, site: Site, at: Moment) -> List<Line> {
  @lists.last_where(entry => entry.0 <= at and entry.1 == site)?.2 else []
}

// A www name stands for its bare name until its first list takes effect.
pub fn Model.site_for(self, sent_as: Site, at: Moment) -> Site {
  is_separate = @lists.any(entry => entry.0 <= at and entry.1 == sent_as)
  if sent_as is :www_news and not is_separate { :news } else { sent_as }
}

// The deal's first bad link at that time, if its publisher's list were these lines.
pub fn Model.bad_link(self, deal: Deal, lines: [Line], at: Moment) -> Int? {
  account = @ssp_declares.last_where(entry => entry.0 <= at)?.1 else return 1
  by_owner = lines.has(:owner) and account is :groups_own | :groups_for_both
  by_house =
    lines.has(:house_in_us) and deal.is_in_us and account is :groups_for_others | :groups_for_both
  if not (account is :publishers_own or by_owner or by_house) { return 1 }

  may_resell = lines.has(:ssp)
    or (lines.has(:ssp_in_us) and deal.is_in_us)
    or (lines.has(:ssp_resells) and by_house)
  if not may_resell and not lines.has(:ssp_no_resale) { return 1 }
  if not deal.is_resold { return none }

  is_listed = lines.has(:adx) or (lines.has(:adx_in_us) and deal.is_in_us)
  is_declared = @adx_declares.last_where(entry => entry.0 <= at)?.1 else false
  if may_resell and is_listed and is_declared { none } else { 2 }
}

// The sales from that day on that passed, and whose chains still would.
pub fn Model.open_sales(self, site: Site, first_day: Date, now: Moment) -> List<Sold> {
  @sales.filter(sold => {
    sold.deal.site == site
      and time.date(sold.at) >= first_day
      and sold.bad_link is none
      and @bad_link(sold.deal, @list_at(site, now), now) is none
  })
}

pub fn volume_json(sales: [Sold]) -> Text {
  "\{\"sales\":{sales.size},\"impressions\":{sales.sum(sold => sold.impressions)}}"
}
