// Lemmas for naming.stet.

part of naming

proof fn counts_agree(previous: [Predecessor], counts: [Int], names: [Name?]) {
  require names.size <= counts.size
  require every patch, name in names {
    if name is not none { counts[patch] == source_count(previous, patch) }
  }

  claim with_names(counts, names) == source_counts(previous, names)

  if not names.is_empty() { counts_agree(previous, counts, names[..names.size - 1]) }
}
