// What a layout costs the grower, and every way in which the search compares two costs.

// The first two leave out the trees that no variety suits, which have no crop to lose.
pub data Cost { unserved: Int, crops_given_up: Int, pollinizers: Int }

// What the search is after. With enough stock that's a full layout, so taking out an unserved tree
// is a gain, just as serving it is. With short stock it's the largest crop, and that's no gain.
pub table Aims | is_taking_out_a_gain: Bool {
  enough_stock | true
  short_stock  | false
}

// Lower is better, and each number outweighs those after it.
pub type Rank = (Int, Int, Int)

// Orders layouts from the best to the worst.
pub fn Cost.rank(self, aims: Aims) -> Rank {
  match aims {
    :enough_stock => (@unserved, @crops_given_up, @pollinizers)
    :short_stock => (@crops_lost(), @pollinizers, @crops_given_up)
  }
}

// Whether it has more crop than `other`, or as much with fewer trees unserved. Short stock has to
// take such a step, though its rank counts a pollinizer that adds no crop as a loss.
pub fn Cost.serves_better_than(self, other: Cost) -> Bool {
  (@crops_lost(), @unserved) < (other.crops_lost(), other.unserved)
}

// Whether it only looks fuller than `other`: it has fewer trees unserved, but less crop or else
// more pollinizers. Unlike a rank, this leaves a tie in both as a tie.
pub fn Cost.only_looks_fuller_than(self, other: Cost) -> Bool {
  @unserved < other.unserved
    and (@crops_lost(), @pollinizers) > (other.crops_lost(), other.pollinizers)
}

// A tree bears nothing whether it's unserved or given up.
fn Cost.crops_lost(self) -> Int { @unserved + @crops_given_up }
