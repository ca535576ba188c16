import ./samples { owner, sales_house }

fn read_text(text: Str) -> Reading { read_list(split_lines(text.bytes)) }

const seller = Seller { system: Domain("ssp.example"), account: AccountId("Pub-1") }

const just_direct = Listing {
  grants: Set.of([Grant { seller, terms: Terms { relationship: :direct } }]),
}

test "untidy spellings of a line are one grant" {
  line = each(
    "ssp.example, Pub-1, DIRECT",
    "SSP.Example.,Pub-1,direct,",
    "\u{feff}\tssp.example\u{a0},  Pub-1 , Direct , f08c47fec0942fa0 ; # our main seller",
  )
  expect read_text(line) == Reading { listing: just_direct }
}

test "limits mean the same in any order, case or spacing" {
  limits = each(
    "regions=CA,US; formats=banner,video; resale=0",
    " Resale = NO;FORMAT=Video | banner video;; region=us ca,us;",
  )
  :grant(grant) = read_line("ssp.example, Pub-1, RESELLER;{limits}") else panic("it's unreadable")
  expect grant.terms == Terms {
    relationship: :reseller,
    regions: ["CA", "US"].filter_map(code => Region.read(code)),
    formats: [:banner, :video],
    resale: 0,
  }
}

test "comments, blank lines and variables say nothing" {
  expect read_text(
    "# a.example, 1, DIRECT\n\n  \nCONTACT=ads@news.example\nsubdomain = a.news.example"
  ) == Reading {}
}

const flawed_lines: List<(Text, Flaw)> = [
  ("<html>", :missing_field),
  ("regions=US", :missing_field),
  ("ssp.example, 1", :missing_field),
  ("https://ssp.example, 1, DIRECT", :bad_system),
  ("ssp.example, , DIRECT", :bad_account),
  ("ssp.example, 1 2, DIRECT", :bad_account),
  ("ssp.example, 1, DIRCT", :bad_relationship),
  ("ssp.example, 1, DIRECT regions=US", :bad_relationship),
  ("ssp.example, 1, DIRECT, regions=US", :bad_certificate),
  ("ssp.example, 1, DIRECT, DE", :bad_certificate),
  ("ssp.example, 1, DIRECT, , video", :extra_field),
  ("ssp.example, 1, DIRECT; regoins=US", :unknown_limit),
  ("ssp.example, 1, DIRECT; regions=US; regions=CA", :repeated_limit),
  ("ssp.example, 1, DIRECT; formats=video; format=audio", :repeated_limit),
  ("ssp.example, 1, DIRECT; resale=0; resale=5", :repeated_limit),
  ("ssp.example, 1, DIRECT; regions=", :bad_regions),
  ("ssp.example, 1, DIRECT; regions=US,UK", :bad_regions),
  ("ssp.example, 1, DIRECT; regions=US formats=video", :bad_regions),
  ("ssp.example, 1, DIRECT; formats", :bad_formats),
  ("ssp.example, 1, DIRECT; formats=video,popup", :bad_formats),
  ("ssp.example, 1, DIRECT; resale=-1", :bad_resale),
  ("ssp.example, 1, DIRECT; resale=99999999999999999999", :bad_resale),
]

test "a line with any flaw is reported, and grants nothing" {
  (line, reason) = flawed_lines[each(0..flawed_lines.size)]
  expect read_text("# first\n{line}")
    == Reading { unreadable: [UnreadableLine { line: 2, reason }] }
}

test "a certificate id that may be a misplaced limit is reported, and grants nothing" {
  id = each(
    "US",
    "1",
    "abc12",
    "banner",
    "resale0",
    "No-Resale-1",
    "resale=0",
    "REGION-1",
    "1formats",
    "deadbee",
    "abc 123",
    "abc_123",
    "abc123é",
  )
  expect read_text("# first\nssp.example, 1, DIRECT, {id}")
    == Reading { unreadable: [UnreadableLine { line: 2, reason: :bad_certificate }] }
}

test "a limit that wraps is reported, and the line above is granted without it" {
  expect read_text("ssp.example, Pub-1, DIRECT;\nregions=US") == Reading {
    listing: just_direct,
    unreadable: [UnreadableLine { line: 2, reason: :missing_field }],
  }
}

test "lines are numbered from 1, whatever ends them" {
  reading = read_text("x\r\n\r\nx\rssp.example, 1, DIRECT\n\nx\n")
  expect reading.unreadable.map(it => it.line) == [1, 3, 6] and reading.listing.grants.size == 1
}

test "bytes that aren't UTF-8 spoil only their own line, and not from a comment" {
  bytes = concat(["a.example, 1, DIRECT # caf", [0xe9], "\nb.example, 1", [0xe9], ", DIRECT"])
  reading = read_list(split_lines(bytes))
  expect reading.listing.grants.size == 1
  expect reading.unreadable == [UnreadableLine { line: 2, reason: :bad_account }]
}

test "whatever follows a limit, the line never grants more" (tail: List<u8>) {
  bytes = concat(["ssp.example, Pub-1, DIRECT; resale=0;", tail])
  for grant in read_list(split_lines(bytes)[..1]).listing.grants {
    expect grant.seller == seller and grant.terms.resale == 0
  }
}

type Country = us | ca | de
type Ending = lf | cr_lf | cr

// An empty list of countries or formats is written as no limit.
data Written {
  relationship: Relationship,
  countries: List<Country>,
  formats: List<Format>,
  resale: u8?,
  is_garbled: Bool,
  ending: Ending,
}

fn Written.line(self, account: Int) -> Text {
  var line = "ssp.example, {account}, {@relationship.name}"
  if @resale is some(most) { line += "; resale={most}" }
  if not @countries.is_empty() {
    line += "; regions={@countries.map(it => it.name).join(",")}"
  }

  if not @formats.is_empty() { line += "; formats={@formats.map(it => it.name).join(" ")}" }
  if @is_garbled { line += "; until=March" }
  line + ["\n", "\r\n", "\r"][Int(@ending)]
}

test "each line allows just what was written on it, or is reported" (lines: List<Written>) {
  reading = read_text(List.filled_by(lines.size, index => lines[index].line(index)).join(""))
  expect reading.listing.grants.size + reading.unreadable.size == lines.size
  for index, written in lines {
    found = reading.listing.grants.keys()
      .first_where(grant => grant.seller.account == AccountId("{index}"))
    expect (found is none) == written.is_garbled
    expect reading.unreadable.any(report => report.line == index + 1) == written.is_garbled

    terms = found?.terms else continue
    expect terms.relationship == written.relationship
      and terms.resale == written.resale.map(most => Size(most))
    for country in Country.all {
      region = Region.read(country.name) else panic("that isn't a country")
      expect terms.covers_region(region)
        == (written.countries.is_empty() or written.countries.has(country))
    }

    for format in Format.all {
      expect terms.covers_format(format)
        == (written.formats.is_empty() or written.formats.has(format))
    }
  }
}

test "untidy spellings of an affiliation are one, and an owner doesn't conflict with itself" {
  lines = [
    "OWNERDOMAIN=group.example",
    "\u{feff} ownerdomain\u{a0}=\tGroup.Example. # ours, since=2020",
    "MANAGERDOMAIN=house.example,FR",
    "ManagerDomain = HOUSE.example.\u{a0}, fr #,DE",
    "MANAGERDOMAIN=house.example",
    "MANAGERDOMAIN=group.example",
  ]
  named = [owner("group"), sales_house("house", "FR"), sales_house("house"), sales_house("group")]
  expect read_text(lines.join("\n")) == Reading { listing: Listing { affiliations: Set.of(named) } }
}

test "any other value is reported, and doesn't dispute the owner" {
  line = each(
    "OWNERDOMAIN=",
    "OWNERDOMAIN= # rival.example",
    "OWNERDOMAIN=rival",
    "OWNERDOMAIN=rival.example,",
    "OWNERDOMAIN=rival.example;",
    "OWNERDOMAIN==rival.example",
    "OWNERDOMAIN=https://rival.example",
    "OWNERDOMAIN=ssp.example, 1, DIRECT",
    "MANAGERDOMAIN=,FR",
    "MANAGERDOMAIN=house.example FR",
    "MANAGERDOMAIN=house.example,UK",
    "MANAGERDOMAIN=house.example,FR,",
    "MANAGERDOMAIN=house.example,FR DE",
  )
  expect read_text("OWNERDOMAIN=group.example\n{line}") == Reading {
    listing: Listing { affiliations: Set.of([owner("group")]) },
    unreadable: [UnreadableLine { line: 2, reason: :bad_affiliation }],
  }
}

test "if owners differ, each of their lines is reported in its place" {
  lines = [
    "OWNERDOMAIN=group.example",
    "OWNERDOMAIN",
    "OWNERDOMAIN=group.example",
    "MANAGERDOMAIN=group.example",
    "OWNERDOMAIN=",
    "OWNERDOMAIN=rival.example",
  ]
  reading = read_text(lines.join("\n"))
  expect reading.listing == Listing { affiliations: Set.of([sales_house("group")]) }
  expect reading.unreadable.map(it => "{it.line} {it.reason.name}").join(", ")
    == "1 conflicting_owner, 2 missing_field, 3 conflicting_owner, 5 bad_affiliation, 6 conflicting_owner"
}
