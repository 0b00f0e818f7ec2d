// Chooses each previous group's heir, which is the part that keeps its name.

import ./events { Name }
import ./sharing { Share }
import ./weights { is_nearly_at_least, reaches }

// A previous group, with a share for each patch that has any of its cells. `heir` is the position
// of the share that keeps its name.
pub type Predecessor {
  pub readonly name: Name,
  pub readonly shares: List<Share>,
  pub readonly heir: Size?,
}
  claim if @heir is some(at) { at < @shares.size } else { @shares.is_empty() }

// The heir is chosen once, among all of the patches, and a tie goes to the share that's listed
// first. If it were chosen again among just the groups, the largest share might be gone. Another
// could then tie with what's left and take the name, and the heir would need a new one, however
// light it is.
pub fn Predecessor.new(name: Name, take shares: List<Share>) -> Predecessor {
  claim result.name == name and identical(result.shares, old shares)
  claim if result.shares.all(share => share.weight > 0.0) { result.has_largest_heir() }

  heir = heir_position(shares)
  Predecessor { name, shares, heir }
}

// The first share that ties with the largest.
fn heir_position(shares: [Share]) -> Size? {
  claim (result is none) == shares.is_empty()
  claim if result is some(at) {
    0 <= at < shares.size
      and if shares.all(share => share.weight > 0.0) {
        every other in shares { is_nearly_at_least(shares[at].weight, other.weight) }
      }
  }

  largest = try shares.find_max_by(share => share.weight)
  shares[..largest].find_where(share => reaches(share.weight, shares[largest].weight)) else largest
}

// Claims are written in terms of these definitions, which are never compiled.

pub spec fn Predecessor.heir_share(self) -> Share? { @shares.get(try @heir) }

pub spec fn Predecessor.has_largest_heir(self) -> Bool {
  kept = @heir_share() else return true
  every other in @shares { is_nearly_at_least(kept.weight, other.weight) }
}

// Each share has some weight in one of the patches, and the heir's patch is a group.
pub spec fn Predecessor.fits(self, is_group: [Bool]) -> Bool {
  (every share in @shares { share.patch < is_group.size and share.weight > 0.0 })
    and if @heir_share() is some(share) { share.is_in_group(is_group) }
}
