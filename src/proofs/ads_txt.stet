// That the order of a list's lines can't matter.
part of ads_txt

pub proof fn order_and_repeats_are_ignored(first: [Text], second: [Text]) {
  require every line in first { second.has(line) }
  require every line in second { first.has(line) }

  claim if read_list(first) returns one and read_list(second) returns other {
    one.listing == other.listing
  }
}
