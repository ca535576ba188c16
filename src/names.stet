// The names that lists, declarations and sales share. Each has one spelling, so that comparing two
// of them can't be fooled by case or by a trailing dot.
import json { Json }

// A website or an advertising system, in lower case. A subdomain is a different domain.
pub type Domain = distinct Text where is_domain(it)

const label_chars = ascii_set_where(c => c is 'a'..='z' | '0'..='9' | '-')

fn is_label(label: Str) -> Bool {
  1 <= label.size <= 63
    and label.bytes.all(c => label_chars.has(c))
    and not label.starts_with("-")
    and not label.ends_with("-")
}

fn is_domain(text: Str) -> Bool {
  text.size <= 253 and text.contains(".") and text.split('.').all(is_label)
}

pub Domain is Shown {
  fn text(self) -> Text { Text(self) }
}

pub Domain is FromText {
  misfit = "must be a domain, such as news.example"

  fn read(text: Str) -> Domain? {
    claim if result is some(domain) {
      text.lower_ascii() == Text(domain) or text.lower_ascii() == Text(domain) + "."
    }

    Domain.of(text.trim_suffix(".").lower_ascii())
  }
}

// A seller's id within one advertising system. Case matters, since the system chose it.
pub type AccountId = distinct Text where is_account_id(it)

// Commas, semicolons and # separate the parts of a list's line, so no list could name such an id.
const account_chars = ascii_set_where(c => c is '!'..='~' and c is not ',' | ';' | '#')

fn is_account_id(text: Str) -> Bool {
  1 <= text.size <= 128 and text.bytes.all(c => account_chars.has(c))
}

pub AccountId is Shown {
  fn text(self) -> Text { Text(self) }
}

pub AccountId is FromText {
  misfit = "must be 1 to 128 visible ASCII characters, with no comma, semicolon or #"

  fn read(text: Str) -> AccountId? {
    claim if result is some(account) { Text(account) == text }

    AccountId.of(text)
  }
}

// An account at an advertising system, through which space is sold.
pub data Seller { system: Domain, account: AccountId }
pub Seller is Ordered, Json

// The country where an ad is shown, as the two letters of its code, with the first in the high
// byte.
pub type Region = distinct u16

// ISO 3166-1, and XK for Kosovo. A code such as UK or EU is reported, since it would match no sale.
const country_codes = """
  AD AE AF AG AI AL AM AO AQ AR AS AT AU AW AX AZ BA BB BD BE BF BG BH BI BJ BL BM BN BO BQ BR BS
  BT BV BW BY BZ CA CC CD CF CG CH CI CK CL CM CN CO CR CU CV CW CX CY CZ DE DJ DK DM DO DZ EC EE
  EG EH ER ES ET FI FJ FK FM FO FR GA GB GD GE GF GG GH GI GL GM GN GP GQ GR GS GT GU GW GY HK HM
  HN HR HT HU ID IE IL IM IN IO IQ IR IS IT JE JM JO JP KE KG KH KI KM KN KP KR KW KY KZ LA LB LC
  LI LK LR LS LT LU LV LY MA MC MD ME MF MG MH MK ML MM MN MO MP MQ MR MS MT MU MV MW MX MY MZ NA
  NC NE NF NG NI NL NO NP NR NU NZ OM PA PE PF PG PH PK PL PM PN PR PS PT PW PY QA RE RO RS RU RW
  SA SB SC SD SE SG SH SI SJ SK SL SM SN SO SR SS ST SV SX SY SZ TC TD TF TG TH TJ TK TL TM TN TO
  TR TT TV TW TZ UA UG UM US UY UZ VA VC VE VG VI VN VU WF WS XK YE YT ZA ZM ZW
  """

const countries: Set<Text> = Set.of(country_codes.words().map(code => Text(code)))

pub Region is Shown {
  fn text(self) -> Text { u16(self).be_bytes().utf8_lossy() }
}

pub Region is FromText {
  misfit = "must be a country's two-letter code, such as US"

  fn read(text: Str) -> Region? {
    claim if result is some(region) {
      text.size == 2 and u16(region) == 256 * Int(text[0].upper_ascii()) + text[1].upper_ascii()
    }

    code = text.upper_ascii()
    if countries.has(code) { Region(try code.bytes.be16(0)) } else { none }
  }
}

pub type Format = banner | video | audio | native
