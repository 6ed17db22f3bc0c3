// Decides where one entry is stored. A layer is given here as the set of trees that use it.
import bitset { BitSet }

// The entry is in these layers, and in the remainder of each tree in `rest`.
pub data Placement { layers: List<Size>, rest: BitSet }

pub fn Placement.copies(self) -> Int { @layers.size + @rest.count() }

// Whether the entry reaches each of its holders once, and no other tree at all.
pub spec fn Placement.is_exact(self, holders: BitSet, layers: [BitSet]) -> Bool {
  (every index in @layers { index < layers.size })
    and (every tree: Int {
      holders.has(tree) == (@rest.has(tree) or any index in @layers { layers[index].has(tree) })
    })
    and (every tree: Int {
      every index in @layers { not (layers[index].has(tree) and @rest.has(tree)) }
    })
    and (every tree: Int {
      every a in @layers {
        every b in @layers {
          if layers[a].has(tree) and layers[b].has(tree) { a == b }
        }
      }
    })
}

// Whether an entry that these trees have is stored in this one of the layers.
pub spec fn goes_in(holders: BitSet, layers: [BitSet], layer: Int) -> Bool {
  place(holders, layers) returns _ and any index in place(holders, layers).layers { index == layer }
}

// Looks for the placement with the fewest copies. That's set packing, so this doesn't try every
// choice: it starts from each layer that fits, and adds the others in order. List large layers
// first.
pub fn place(holders: BitSet, layers: [BitSet]) -> Placement {
  claim result.is_exact(holders, layers)

  fitting = fitting_layers(holders, layers)
  var best = Placement { layers: [], rest: holders }
  for first in fitting {
    invariant best.is_exact(holders, layers)

    if best.copies() == 1 { break }

    var trial = Placement { layers: [], rest: holders }
    trial.offer(first, layers)
    for index in fitting { trial.offer(index, layers) }

    if trial.copies() < best.copies() { best = trial }
  }

  best
}

// The layers that could hold an entry, since all of their trees have it.
fn fitting_layers(holders: BitSet, layers: [BitSet]) -> List<Size> {
  var fitting = List<Size>()
  for index, trees in layers {
    if holders.has_all(trees) { fitting.push(index) }
  }

  fitting
}

// Moves the entry into a layer, if all of that layer's trees are still waiting for it.
fn Placement.offer(edit self, index: Size, layers: [BitSet]) {
  claim every holders: BitSet {
    if (old self).is_exact(holders, layers) { @is_exact(holders, layers) }
  }

  if @rest.has_all(layers[index]) {
    @rest.remove_all(layers[index])
    @layers.push(index)
  }
}

test "an entry stays out of a layer that one of its trees shouldn't get it from" {
  placed =
    place(BitSet.of([0, 1, 2]), [BitSet.of([0, 1, 2, 3]), BitSet.of([0, 1]), BitSet.of([1, 2])])
  expect placed.layers == [1] and placed.rest.list() == [2]
}

test "two small layers are used when they beat the largest" {
  layers = [BitSet.of([1, 2, 3, 4]), BitSet.of([0, 1, 2]), BitSet.of([3, 4, 5])]
  placed = place(BitSet.of([0, 1, 2, 3, 4, 5]), layers)
  expect placed.layers == [1, 2] and placed.rest.is_empty()
}
