// What the rule for www names means for a check.
part of sites

pub proof fn both_names_are_one_site(register: Register, www: Domain, bare: Domain, at: Moment) {
  require is_www_name(www, bare), not register.has_had_list(www, at)

  claim site_at(register, www, at) == bare and site_at(register, bare, at) == bare
}

// No name sells without a list of its own, unless it begins with just one www.
pub proof fn no_subdomain_borrows_a_list(register: Register, sent: Offer, at: Moment) {
  require not register.has_had_list(sent.publisher, at)
  require not Text(sent.publisher).starts_with("www.")
    or Text(sent.publisher).starts_with("www.www.")

  claim if first_bad_link(
    register,
    Offer { ..sent, publisher: site_at(register, sent.publisher, at) },
    at,
  ) returns verdict {
    verdict is not none
  }
}

// No list changes a check for a time before its date, under whatever name the check is sent.
pub fn earlier_checks_stand(
  edit register: Register,
  author: Domain,
  listing: Listing,
  clock: Moment,
  sent: Offer,
  at: Moment,
) -> ProofOnly<Bool> {
  claim result

  spec earlier = register
  offer = Offer { ..sent, publisher: site_at(register, sent.publisher, at) }
  verdict = first_bad_link(register, offer, at)
  register.publish_list(author, listing, clock) catch _ { return proof_only(true) }
  if at >= register.dates(author).revised { return proof_only(true) }

  prove every size: Int {
    is_sound(register, offer, at, size) == is_sound(earlier, offer, at, size)
  }

  site = site_at(register, sent.publisher, at)
  again = first_bad_link(register, offer, at)
  proof_only(site == offer.publisher and again?.link == verdict?.link)
}
