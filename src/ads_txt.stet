// Reads a publisher's list, which is an ads.txt file whose lines may end with limits:
//
//     ssp.example, 1234, DIRECT, f08c47fec0942fa0; regions=US,CA; formats=video; resale=1
//
// Each line is read by itself, and owners that conflict are all dropped, so that the order of lines
// can't matter. A line is unreadable if any part of it is, because skipping a misspelled limit
// would grant more than the publisher meant.
part list_grammar, proofs/ads_txt

import json { Json }
import unicode
import ./names { AccountId, Domain, Format, Region, Seller }
import ./terms { Affiliation, Grant, Listing, Regions, Relationship, Role, Terms }

pub type Flaw =
  | missing_field
  | extra_field
  | bad_system
  | bad_account
  | bad_relationship
  | bad_certificate
  | unknown_limit
  | repeated_limit
  | bad_regions
  | bad_formats
  | bad_resale
  | bad_affiliation
  | conflicting_owner

pub data UnreadableLine is Json { line: Int, reason: Flaw }

pub data Reading { listing: Listing = Listing {}, unreadable: List<UnreadableLine> = [] }

const line_breaks = ascii_set("\r\n")

// Bytes that aren't UTF-8 are harmless in a comment, and make any other line unreadable.
pub fn split_lines(bytes: [u8]) -> List<Text> {
  spec expected = lines_of(bytes.utf8_lossy().trim_prefix("\u{feff}"))

  claim result.map(line => line.bytes) == expected

  text = bytes.utf8_lossy()
  var lines = List<Text>(), rest = text.trim_prefix("\u{feff}")
  while not rest.is_empty() {
    invariant lines.map(line => line.bytes) + lines_of(rest) == expected

    end = rest.bytes.find_in_or_end(line_breaks)
    lines.push(rest[..end])
    rest = rest[end..].trim_prefix("\r").trim_prefix("\n")
  }

  lines
}

pub fn read_list(lines: [Text]) -> Reading {
  // The grants are those of the readable lines, wherever and however often each one stands.
  claim every grant: Grant {
    result.listing.grants.has(grant) == any line in lines { read_line(line) == :grant(grant) }
  }

  // So are the affiliations.
  claim every named: Affiliation {
    result.listing.affiliations.has(named)
      == (is_named_in(lines, named) and not is_disputed(lines, named))
  }

  // A site never gets two owners.
  claim every one in result.listing.affiliations {
    every other in result.listing.affiliations {
      if one.role is :owner and other.role is :owner { one == other }
    }
  }

  // Each unreadable line is reported by its number, and no other is.
  claim every index, line in lines {
    if read_line(line).flaw_among(lines) is some(reason) {
      any report in result.unreadable { report.line == index + 1 and report.reason == reason }
    }
  }

  claim every report in result.unreadable {
    1 <= report.line <= lines.size
      and read_line(lines[report.line - 1]).flaw_among(lines) == report.reason
  }

  parsed = lines.map(line => read_line(line))
  has_rival_owners = owners_differ(parsed)
  prove every named: Affiliation { is_named_in(lines, named) == parsed.has(:affiliation(named)) }
  prove every line in parsed {
    if line is :affiliation(named) {
      is_disputed(lines, named) == (named.role is :owner and has_rival_owners)
    }
  }

  var reading = Reading {}
  for index, line in parsed {
    invariant every named: Affiliation {
      reading.listing.affiliations.has(named)
        == (parsed[..index].has(:affiliation(named))
          and not (named.role is :owner and has_rival_owners))
    }

    invariant every earlier in 0..index {
      if parsed[earlier].flaw_among(lines) is some(reason) {
        any report in reading.unreadable { report.line == earlier + 1 and report.reason == reason }
      }
    }

    invariant every report in reading.unreadable {
      1 <= report.line <= index and parsed[report.line - 1].flaw_among(lines) == report.reason
    }

    match line {
      :grant(grant) => reading.listing.grants.add(grant)
      :affiliation(named) if named.role is :owner and has_rival_owners =>
        reading.unreadable.push(UnreadableLine { line: index + 1, reason: :conflicting_owner })
      :affiliation(named) => reading.listing.affiliations.add(named)
      :unreadable(reason) => reading.unreadable.push(UnreadableLine { line: index + 1, reason })
      :remark => {}
    }
  }

  reading
}

type Line = grant(Grant) | affiliation(Affiliation) | unreadable(Flaw) | remark

spec fn Line.flaw_among(self, lines: [Text]) -> Flaw? {
  match self {
    :unreadable(flaw) => flaw
    :affiliation(named) if is_disputed(lines, named) => :conflicting_owner
    else => none
  }
}

fn Line.owner(self) -> Domain? {
  if self is :affiliation(named) and named.role is :owner { named.domain } else { none }
}

fn owners_differ(lines: [Line]) -> Bool {
  claim every line in lines {
    if line.owner() is some(owner) {
      result == any other in lines { other.owner() is some(rival) and rival != owner }
    }
  }

  owners = lines.filter_map(line => line.owner())
  owners.any(owner => owner != owners[0])
}

fn read_line(line: Str) -> Line {
  claim (result is :remark) == is_remark(content_of(line))
  claim (result is :grant(_)) == (is_for_seller(content_of(line)) and is_readable(content_of(line)))
  claim if result is :grant(grant) { says(content_of(line), grant) }
  claim every named: Affiliation {
    (result == :affiliation(named)) == affiliates(content_of(line), named)
  }

  // Any line may have a byte order mark, as when files are joined or their lines are sorted.
  content = unicode.trim(line.trim_prefix("\u{feff}").cut('#').0)
  if content.is_empty() or is_ignored_variable(content) { return :remark }

  (name, after_sign) = content.cut('=')
  if after_sign is some(value) and role_set_by(keyword(name)) is some(role) {
    prove role_in(content) == role
    return :affiliation(read_affiliation(role, value) else return :unreadable(:bad_affiliation))
  }

  prove is_for_seller(content)
  :grant(read_grant(content) catch flaw { return :unreadable(flaw) })
}

table role_set_by(variable: Str) -> Role? {
  "ownerdomain"   => :owner
  "managerdomain" => :sales_house
  else            => none
}

fn read_affiliation(role: Role, value: Str) -> Affiliation? {
  (name, after_comma) = value.cut(',')
  domain = try Domain.read(unicode.trim(name))
  country = after_comma else return Affiliation { role, domain }
  if role is :owner { return none }
  Affiliation { role, domain, region: try Region.read(unicode.trim(country)) }
}

// The rest of the variables of ads.txt do nothing. Any other, such as a stray limit, is reported.
const ignored_variables: List<Text> = ["contact", "subdomain", "inventorypartnerdomain"]

fn is_ignored_variable(content: Str) -> Bool {
  (name, value) = content.cut('=')
  value is not none and ignored_variables.has(keyword(name))
}

fn keyword(text: Str) -> Text { unicode.trim(text).lower_ascii() }

fn read_grant(content: Str) -> Grant {
  claim succeeds == is_readable(content)
  claim if succeeds { says(content, result) }

  (head, limits) = content.cut(';')
  fields = head.split(',').map(field => unicode.trim(field))
  if fields.size < 3 { fail Flaw.missing_field }

  system = Domain.read(fields[0]) else fail Flaw.bad_system
  account = AccountId.read(fields[1]) else fail Flaw.bad_account
  relationship = Relationship.from_name(keyword(fields[2])) else fail Flaw.bad_relationship
  if fields.get(3) is some(id) and not id.is_empty() and not is_certificate(id) {
    fail Flaw.bad_certificate
  }

  if fields.size > 4 and fields[4..].any(field => not field.is_empty()) { fail Flaw.extra_field }

  Grant { seller: Seller { system, account }, terms: read_terms(relationship, limits else "") }
}

fn read_terms(relationship: Relationship, limits: Str) -> Terms {
  claim succeeds == are_readable_limits(limits_in(limits))
  claim if succeeds {
    result.relationship == relationship and has_just(result, limits_in(limits))
  }

  var terms = Terms { relationship }
  stated = limits.split(';').filter(limit => not unicode.trim(limit).is_empty())
  prove stated == limits_in(limits)
  for done, limit in stated {
    invariant terms.relationship == relationship
    invariant are_readable_limits(stated[..done]) and has_just(terms, stated[..done])

    add_limit(edit terms, limit)
  }

  terms
}

// The certifying authority's id isn't used. It's still checked, so that a limit which strays into
// its place, as in "DIRECT, US", isn't dropped in silence.
fn is_certificate(id: Str) -> Bool {
  if id.size >= 8 and id.bytes.all(c => c == '-' or c.to_digit(16) is not none) { return true }
  id.size >= 6
    and id.bytes.all(c => c == '-' or c.is_letter() or c.is_digit())
    and id.bytes.any(c => c.is_digit())
    and not mentions_limit(id.lower_ascii())
}

fn mentions_limit(text: Str) -> Bool {
  text.contains("region") or text.contains("format") or text.contains("resale")
}

fn add_limit(edit terms: Terms, limit: Str) {
  claim succeeds
    == (is_readable_limit(limit)
      and kind_of(limit) is some(kind)
      and not is_limited(old terms, kind))
  claim if succeeds { has_limit(terms, limit) }
  claim terms.relationship == old terms.relationship
  claim kind_of(limit) == :regions or terms.regions == old terms.regions
  claim kind_of(limit) == :formats or terms.formats == old terms.formats
  claim kind_of(limit) == :resale or terms.resale == old terms.resale

  (name, after_sign) = limit.cut('=')
  value = keyword(after_sign else "")
  match keyword(name) {
    "regions" | "region" => {
      if terms.regions is not none { fail Flaw.repeated_limit }
      terms.regions = read_regions(value) else fail Flaw.bad_regions
    }
    "formats" | "format" => {
      if terms.formats is not none { fail Flaw.repeated_limit }
      terms.formats = read_formats(value) else fail Flaw.bad_formats
    }
    "resale" => {
      if terms.resale is not none { fail Flaw.repeated_limit }
      terms.resale = read_resale(value) else fail Flaw.bad_resale
    }
    else => fail Flaw.unknown_limit
  }
}

const separators = ascii_set(",| \t")

// Returns none if the value names nothing.
fn items_in(value: Str) -> List<Str>? {
  items = value.split_in(separators).filter(item => not item.is_empty())
  if items.is_empty() { none } else { items }
}

fn read_regions(value: Str) -> Regions? {
  claim (result is not none) == is_list_of(value, item => Region.read(item) is not none)
  claim if result is some(found) { names_regions(value, found) }

  var regions = List<Region>()
  codes = try items_in(value)
  for done, code in codes {
    invariant every region: Region {
      regions.has(region) == any earlier in codes[..done] { Region.read(earlier) == region }
    }

    regions.push_unique(try Region.read(code))
  }

  prove names_regions(value, regions)
  regions.sorted()
}

fn read_formats(value: Str) -> List<Format>? {
  claim (result is not none) == is_list_of(value, item => Format.from_name(item) is not none)
  claim if result is some(found) { names_formats(value, found) }

  var formats = List<Format>()
  items = try items_in(value)
  for done, name in items {
    invariant every format: Format {
      formats.has(format) == any earlier in items[..done] { Format.from_name(earlier) == format }
    }

    formats.push_unique(try Format.from_name(name))
  }

  prove names_formats(value, formats)
  formats.sorted_by(format => format.name)
}

fn read_resale(value: Str) -> Size? {
  if value == "no" { return 0 }
  Size.of(try value.to_int())
}
