// Lemmas for naming.stet.

part of naming

proof fn counts_agree(previous: [Predecessor], counts: [Int], names: [Name?]) {
  require names.size <= counts.size
  require every patch, name in names {
    if name is not none { counts[patch] == source_count(previous, patch) }
  }

  claim with_names(counts, names) == source_counts(previous, names)

  if not names.is_empty() { counts_agree(previous, counts, names[..names.size - 1]) }
}

// Each heir is among the parts that unite in its patch, and any other part has a new name.
proof fn heirs_go_on(
  named: Naming,
  previous: [Predecessor],
  gathered: [List<Part>],
  old_register: Register,
) {
  require are_united(gathered, named.names, named.events, old_register)
  require every group in previous { old_register.has_given(group.name) }
  require every group in previous {
    every other in previous {
      if other.name == group.name { identical(other, group) }
    }
  }

  require every group in previous {
    if group.heir_share() is some(share) {
      share.patch < gathered.size
        and named.names[share.patch] is not none
        and any part in gathered[share.patch] { part.is_heir_of(group) }
    }
  }

  require every patch, parts in gathered {
    every part in parts {
      part.share.patch == patch and any group in previous { part.is_of(group, old_register) }
    }
  }

  claim named.passes_names_on(previous)
}
