// Every way to cut the nodes in two. What the laws leave open is found by trying them all.
import ./circuit { node_count }

// Says of each node whether it's in the set.
pub type Nodes = [Bool; node_count]

pub const node_sets: List<Nodes> = List.filled_by(32, bits => {
  [bits % 2 == 1, bits / 2 % 2 == 1, bits / 4 % 2 == 1, bits / 8 % 2 == 1, bits / 16 == 1]
})

pub proof fn every_set_is_listed() {
  claim every set: Nodes { node_sets.has(set) }
}
