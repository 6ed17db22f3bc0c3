// Divides the surveyed entries among the layers and the remainders. The result is exact for any
// choice of layers, so the search that chooses them only affects how many bytes are saved.
import bitset { BitSet }
import ./entries { Entry }
import ./placement { Placement }
import ./survey { Survey }

pub type Plan {
  pub readonly layers: List<BitSet>,  // the trees that use each layer
  placements: Map<Entry, Placement>,
}

pub spec fn Plan.layer_has(self, layer: Int, entry: Entry) -> Bool {
  @placements.get(entry) is some(placed) and any index in placed.layers { index == layer }
}

pub spec fn Plan.remainder_has(self, tree: Int, entry: Entry) -> Bool {
  @placements.get(entry) is some(placed) and placed.rest.has(tree)
}

pub spec fn Plan.layer_gives(self, layer: Int, tree: Int, entry: Entry) -> Bool {
  0 <= layer < @layers.size and @layers[layer].has(tree) and @layer_has(layer, entry)
}

pub fn Plan.new(survey: Survey, layers: [BitSet]) -> Plan {
  claim result.layers == layers

  // Nothing is missing from a model.
  claim every tree: Int, entry: Entry {
    if survey.has(tree, entry) {
      result.remainder_has(tree, entry)
        or any layer in 0..layers.size { result.layer_gives(layer, tree, entry) }
    }
  }

  // A model gets nothing that its tree didn't have.
  claim every tree: Int, entry: Entry, layer: Int {
    if result.remainder_has(tree, entry) or result.layer_gives(layer, tree, entry) {
      survey.has(tree, entry)
    }
  }

  // A model gets nothing twice.
  claim every tree: Int, entry: Entry, layer: Int, other: Int {
    if result.layer_gives(layer, tree, entry) {
      not result.remainder_has(tree, entry)
        and (other == layer or not result.layer_gives(other, tree, entry))
    }
  }

  // The layers hold the entries that the search counted on.
  claim every entry, holders in survey.holders {
    every layer: Int {
      if placement.goes_in(holders, layers, layer) { result.layer_has(layer, entry) }
    }
  }

  var placements = Map<Entry, Placement>()
  for entry, holders in survey.holders { placements[entry] = placement.place(holders, layers) }
  Plan { layers: copy layers, placements }
}

pub fn Plan.layer_entries(self, layer: Size) -> List<Entry> {
  claim every entry: Entry { result.has(entry) == @layer_has(layer, entry) }
  claim every entry: Entry { result.count(listed => listed == entry) <= 1 }

  @entries_where(placed => placed.layers.has(layer))
}

pub fn Plan.remainder_entries(self, tree: Size) -> List<Entry> {
  claim every entry: Entry { result.has(entry) == @remainder_has(tree, entry) }
  claim every entry: Entry { result.count(listed => listed == entry) <= 1 }

  @entries_where(placed => placed.rest.has(tree))
}

fn Plan.entries_where(self, is_wanted: fn(Placement) -> Bool) -> List<Entry> {
  var wanted = List<Entry>()
  for entry, placed in @placements {
    if is_wanted(placed) { wanted.push(entry) }
  }

  wanted.sort_with((a, b) => entries.is_before(a.path, b.path))
  wanted
}
