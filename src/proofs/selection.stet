// Lemmas for src/selection.stet.

part of selection

// Each region is the one patch that has its place.
spec fn are_placed(patches: [List<Cell>], places: [Size?], regions: [List<Cell>]) -> Bool {
  places.size == patches.size
    and (every at, place in places {
      if place is some(region) {
        region < regions.size and identical(regions[region], patches[at])
      }
    })
    and (every region in 0..regions.size {
      any place in places { place == region }
    })
    and every j in 0..places.size {
      every i in 0..j { places[i] is none or places[i] != places[j] }
    }
}

// There's one share for each region that has any of the cells, and none for any other.
spec fn is_one_each(shares: [Share], cells: [Cell], regions: [List<Cell>]) -> Bool {
  every region, later in regions {
    shares.count(share => share.region == region) == Int(overlaps(cells, later))
  }
}

proof fn shares_are_counted(shares: [Share], cells: [Cell], regions: [List<Cell>], count: Int) {
  require is_one_each(shares, cells, regions), 0 <= count <= regions.size
  claim shares.count(share => share.region < count)
    == regions[..count].count(later => overlaps(cells, later))
  decreases count

  if count > 0 {
    shares_are_counted(shares, cells, regions, count - 1)
    prove shares.count(share => share.region < count)
      == shares.count(share => share.region < count - 1)
        + shares.count(share => share.region == count - 1)
  }
}

proof fn moving_keeps_shares(
  cells: [Cell],
  before: [Share],
  patches: [List<Cell>],
  after: [Share],
  regions: [List<Cell>],
  places: [Size?],
) {
  require are_shares(before, cells, patches), are_moved(after, before, places)
  require are_placed(patches, places, regions)
  claim are_shares(after, cells, regions)

  prove is_one_each(before, cells, patches)
  prove every at, place in places {
    if place is some(region) {
      after.count(share => share.region == region) == before.count(was => was.region == at)
    }
  }

  shares_are_counted(after, cells, regions, regions.size)
  prove after.all_distinct(share => share.region)
}

proof fn moving_carries_over(
  before: Predecessor,
  patches: [List<Cell>],
  after: Predecessor,
  regions: [List<Cell>],
  places: [Size?],
) {
  require after.is_moved(before, places), are_placed(patches, places, regions)
  claim is_carried_over(before, patches, after, regions)

  prove every cells: List<Cell> {
    if are_shares(before.shares, cells, patches) { are_shares(after.shares, cells, regions) }
  } by {
    moving_keeps_shares(cells, before.shares, patches, after.shares, regions, places)
  }
}

proof fn heirs_are_moved(before: [Predecessor], after: [Predecessor], places: [Size?]) {
  require after.size == before.size
  require every at, group in before { after[at].is_moved(group, places) }
  claim every at, place in places {
    if place is some(region) and is_heir(before, at) { is_heir(after, region) }
  }
}
