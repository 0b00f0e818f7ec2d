// Lemmas for naming.stet.

part of naming

proof fn events_keep_order(previous: [Predecessor], is_group: [Bool], register: Register) {
  require every j in 0..previous.size {
    every i in 0..j {
      not register.gave_earlier(previous[j].name, previous[i].name)
    }
  }

  claim is_oldest_first(eventful(share_counts(previous, is_group)), register)
}

// What's true of the predecessors in order of age is true of them as they were passed in.
proof fn order_is_ignored(
  named: Naming,
  by_age: [Predecessor],
  previous: [Predecessor],
  is_group: [Bool],
) {
  require is_permutation(by_age, previous)
  require every group in by_age { named.continues(group, by_age) }
  claim every group in previous { named.continues(group, previous) }
  claim is_permutation(
    eventful(share_counts(by_age, is_group)),
    eventful(share_counts(previous, is_group)),
  )
  claim source_counts(by_age, named.names) == source_counts(previous, named.names)
}

proof fn counts_agree(previous: [Predecessor], counts: [Int], names: [Name?]) {
  require names.size <= counts.size
  require every patch, name in names {
    if name is not none { counts[patch] == source_count(previous, patch) }
  }

  claim with_names(counts, names) == source_counts(previous, names)

  if not names.is_empty() { counts_agree(previous, counts, names[..names.size - 1]) }
}
