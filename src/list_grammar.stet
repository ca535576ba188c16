// What a list's text means. The claims in ads_txt.stet hold the parser to this, so it mustn't call
// the parser's helpers.
part of ads_txt

// A line ends at LF, CR LF or CR, and the last one needs no ending.
spec fn lines_of(text: [u8]) -> List<List<u8>> {
  decreases text.size

  if text.size == 0 { return [] }
  end = text.find_where(byte => byte == '\n' or byte == '\r') else return [text]
  next = if text[end] == '\r' and text.get(end + 1) == '\n' { end + 2 } else { end + 1 }
  [text[..end]] + lines_of(text[next..])
}

fn word(text: Str) -> Text { unicode.trim(text).lower_ascii() }

fn content_of(line: Str) -> Str { unicode.trim(line.trim_prefix("\u{feff}").cut('#').0) }

spec fn is_remark(content: Str) -> Bool {
  name = word(content.cut('=').0)
  content.size == 0
    or (content.has('=') and name is "contact" | "subdomain" | "inventorypartnerdomain")
}

spec fn role_in(content: Str) -> Role? {
  if not content.has('=') { return none }
  name = word(content.cut('=').0)
  if name == "ownerdomain" { return :owner }
  if name == "managerdomain" { :sales_house } else { none }
}

// The value is the affiliate's domain, and after a comma its country, which no owner has.
spec fn affiliates(content: Str, named: Affiliation) -> Bool {
  (domain, country) = (content.cut('=').1 else "").cut(',')
  role_in(content) == named.role
    and Domain.read(unicode.trim(domain)) == named.domain
    and (country is none) == (named.region is none)
    and if country is some(code) { Region.read(unicode.trim(code)) == named.region }
}

spec fn is_named_in(lines: [Text], named: Affiliation) -> Bool {
  any line in lines { affiliates(content_of(line), named) }
}

spec fn is_disputed(lines: [Text], named: Affiliation) -> Bool {
  named.role is :owner and any rival: Affiliation {
    is_named_in(lines, rival) and rival.role is :owner and rival.domain != named.domain
  }
}

spec fn is_for_seller(content: Str) -> Bool { not is_remark(content) and role_in(content) is none }

fn fields_in(head: Str) -> List<Str> { head.split(',').map(field => unicode.trim(field)) }

// A seller's line is readable if every field and every limit is.
spec fn is_readable(content: Str) -> Bool {
  (head, limits) = content.cut(';')
  fields_in(head).size >= 3
    and (every index, field in fields_in(head) { is_readable_field(index, field) })
    and are_readable_limits(limits_in(limits else ""))
}

spec fn is_readable_field(index: Int, field: Str) -> Bool {
  match index {
    0 => Domain.read(field) is not none
    1 => AccountId.read(field) is not none
    2 => word(field) == "direct" or word(field) == "reseller"
    3 => field.size == 0 or is_hexadecimal_id(field) or is_other_id(field)
    else => field.size == 0
  }
}

spec fn is_hexadecimal_id(id: Str) -> Bool {
  id.size >= 8 and every c in id.bytes { c is '0'..='9' | 'a'..='f' | 'A'..='F' | '-' }
}

spec fn is_other_id(id: Str) -> Bool {
  id.size >= 6
    and (every c in id.bytes { c is '0'..='9' | 'a'..='z' | 'A'..='Z' | '-' })
    and (any c in id.bytes { c is '0'..='9' })
    and not id.lower_ascii().contains("region")
    and not id.lower_ascii().contains("format")
    and not id.lower_ascii().contains("resale")
}

// The grant is for the line's seller and relationship, and has its limits and no others.
spec fn says(content: Str, grant: Grant) -> Bool {
  (head, limits) = content.cut(';')
  fields_in(head) is [system, account, relationship, ..]
    and Domain.read(system) == grant.seller.system
    and AccountId.read(account) == grant.seller.account
    and word(relationship) == grant.terms.relationship.name
    and has_just(grant.terms, limits_in(limits else ""))
}

fn limits_in(text: Str) -> List<Str> {
  text.split(';').filter(limit => unicode.trim(limit).size > 0)
}

spec fn are_readable_limits(limits: [Str]) -> Bool {
  every index, limit in limits {
    is_readable_limit(limit)
      and every earlier in 0..index { kind_of(limits[earlier]) != kind_of(limit) }
  }
}

spec fn has_just(terms: Terms, limits: [Str]) -> Bool {
  (every limit in limits { has_limit(terms, limit) }) and every kind: LimitKind {
    if is_limited(terms, kind) {
      any limit in limits { kind_of(limit) == kind }
    }
  }
}

type LimitKind = regions | formats | resale

spec fn kind_of(limit: Str) -> LimitKind? {
  name = word(limit.cut('=').0)
  if name == "regions" or name == "region" { return :regions }
  if name == "formats" or name == "format" { return :formats }
  if name == "resale" { :resale } else { none }
}

spec fn is_limited(terms: Terms, kind: LimitKind) -> Bool {
  match kind {
    :regions => terms.regions is not none
    :formats => terms.formats is not none
    :resale => terms.resale is not none
  }
}

const between_items = ascii_set(",| \t")

spec fn names_regions(value: Str, regions: [Region]) -> Bool {
  every region: Region {
    regions.has(region)
      == any item in value.split_in(between_items) { item.size > 0 and Region.read(item) == region }
  }
}

spec fn names_formats(value: Str, formats: [Format]) -> Bool {
  every format: Format {
    formats.has(format)
      == any item in value.split_in(between_items) { Format.from_name(item) == format }
  }
}

spec fn resale_in(value: Str) -> Int? {
  if value == "no" { 0 } else { parsed_int(value) }
}

// The terms have this limit, and it allows just what its value names.
spec fn has_limit(terms: Terms, limit: Str) -> Bool {
  value = word(limit.cut('=').1 else "")
  match kind_of(limit) {
    some(:regions) => terms.regions is some(regions) and names_regions(value, regions)
    some(:formats) => terms.formats is some(formats) and names_formats(value, formats)
    some(:resale) => terms.resale is some(most) and resale_in(value) == most
    none => false
  }
}

spec fn is_list_of(value: Str, is_known: fn(Str) -> Bool) -> Bool {
  items = value.split_in(between_items)
  (any item in items { item.size > 0 }) and every item in items { item.size == 0 or is_known(item) }
}

spec fn is_readable_limit(limit: Str) -> Bool {
  value = word(limit.cut('=').1 else "")
  match kind_of(limit) {
    some(:regions) => is_list_of(value, item => Region.read(item) is not none)
    some(:formats) => is_list_of(value, item => Format.from_name(item) is not none)
    some(:resale) => resale_in(value) is some(most) and 0 <= most <= 1 << 56
    none => false
  }
}
