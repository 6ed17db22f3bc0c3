// Packs a plan's layers and remainders, and describes which of them make up each model.
import bitset { BitSet }
import file_trees { TreeWriter }
import io
import ./archive
import ./entries { Entry }
import ./manifest { Amount, Layer, Manifest, Model, Part }
import ./names { are_distinct }
import ./plan { Plan }
import ./scan { Scanned }
import ./search

// Whether the entry has been packed into this part's archive.
spec fn is_packed(part: Part, entry: Entry) -> Bool {
  any add_part(_, added, _, listed) returned _ { added == part and listed.has(entry) }
}

// Chooses the layers and adds every part. `models` has a name for each of `trees`.
pub fn add_all(
  edit folder: TreeWriter,
  scanned: Scanned,
  trees: [Path],
  models: [Text],
  layer_limit: Size,
) -> Manifest {
  proved require are_distinct(models)

  claim if succeeds { result.layers.size <= layer_limit }
  claim if succeeds { are_distinct(result.layers.map(layer => layer.name)) }
  claim if succeeds { result.models.map(model => model.name) == models }
  claim if succeeds {
    every model in result.models { are_distinct(model.layers) }
  }

  // Every layer's archive has an entry that costs bytes.
  claim if succeeds {
    every layer in result.layers {
      any entry: Entry { entry.bytes() > 0 and is_packed(:layer(layer.name), entry) }
    }
  }

  // plan.json lists each layer's models and each model's layers, and the two agree.
  claim if succeeds {
    every layer in result.layers {
      every model in result.models { layer.models.has(model.name) == model.layers.has(layer.name) }
    }
  }

  // The archives that plan.json gives a model have all of its surveyed entries, and no others.
  claim if succeeds {
    every tree, model in result.models {
      every entry: Entry {
        scanned.survey.has(tree, entry)
          == any part: Part { model.is_made_of(part) and is_packed(part, entry) }
      }
    }
  }

  // No entry is in two of them, or twice in one.
  claim if succeeds {
    every model in result.models {
      every entry: Entry, part: Part, other: Part {
        if model.is_made_of(part) and is_packed(part, entry) {
          other == part or not (model.is_made_of(other) and is_packed(other, entry))
        }
      }
    }
  }

  claim before add_part(_, _, _, listed) {
    every entry: Entry { listed.count(each => each == entry) <= 1 }
  }

  plan = Plan.new(scanned.survey, search.choose_layers(scanned.survey, layer_limit))
  layer_names = names.layer_names(plan.layers, models)
  layers = add_layers(edit folder, plan, layer_names, trees, models)
  described = add_remainders(edit folder, plan, layer_names, trees, models, scanned.fingerprints)

  // These two steps name the part that holds each of a model's entries.
  prove every tree, model in described {
    every entry: Entry {
      if plan.remainder_has(tree, entry) { is_packed(:remainder(model.name), entry) }
    }
  }

  prove every tree, model in described {
    every entry: Entry, layer: Int {
      if plan.layer_gives(layer, tree, entry) {
        model.is_made_of(:layer(layer_names[layer]))
          and is_packed(:layer(layer_names[layer]), entry)
      }
    }
  }

  Manifest { layers, models: described }
}

fn add_layers(
  edit folder: TreeWriter,
  plan: Plan,
  layer_names: [Text],
  trees: [Path],
  models: [Text],
) -> List<Layer> {
  require layer_names.size == plan.layers.size

  claim if succeeds { result.size == layer_names.size }
  claim if succeeds {
    every index, layer in result {
      layer.name == layer_names[index] and names_trees(layer.models, plan.layers[index], models)
    }
  }

  claim if succeeds {
    every part: Part, entry: Entry {
      is_packed(part, entry)
        == any layer, name in layer_names { part == :layer(name) and plan.layer_has(layer, entry) }
    }
  }

  var layers = List<Layer>()
  for index, name in layer_names {
    invariant layers.size == index
    invariant every done, layer in layers {
      layer.name == layer_names[done] and names_trees(layer.models, plan.layers[done], models)
    }

    invariant every part: Part, entry: Entry {
      is_packed(part, entry) == any layer in 0..index {
        part == :layer(layer_names[layer]) and plan.layer_has(layer, entry)
      }
    }

    members = plan.layers[index].list()

    // Each of a layer's trees has all of its entries, so the first will do.
    contents = add_part(edit folder, :layer(name), trees[members[0]], plan.layer_entries(index))
    layers.push(Layer { name, models: members.map(tree => models[tree]), contents })
  }

  layers
}

spec fn names_trees(named: [Text], trees: BitSet, models: [Text]) -> Bool {
  every name: Text {
    named.has(name) == any tree, model in models { trees.has(tree) and model == name }
  }
}

fn add_remainders(
  edit folder: TreeWriter,
  plan: Plan,
  layer_names: [Text],
  trees: [Path],
  models: [Text],
  fingerprints: [Text],
) -> List<Model> {
  require layer_names.size == plan.layers.size
  proved require are_distinct(layer_names)

  claim if succeeds { result.size == models.size }
  claim if succeeds {
    every tree, model in result {
      model.name == models[tree] and names_layers_of(model.layers, plan, layer_names, tree)
    }
  }

  claim if succeeds {
    every part: Part, entry: Entry {
      is_packed(part, entry)
        == any tree, name in models { part == :remainder(name) and plan.remainder_has(tree, entry) }
    }
  }

  var described = List<Model>()
  for tree, name in models {
    invariant described.size == tree
    invariant every done, model in described {
      model.name == models[done] and names_layers_of(model.layers, plan, layer_names, done)
    }

    invariant every part: Part, entry: Entry {
      is_packed(part, entry) == any done in 0..tree {
        part == :remainder(models[done]) and plan.remainder_has(done, entry)
      }
    }

    remainder = add_part(edit folder, :remainder(name), trees[tree], plan.remainder_entries(tree))
    layers = layers_of(plan, layer_names, tree)
    described.push(Model { name, layers, remainder, fingerprint: fingerprints[tree] })
  }

  described
}

// Whether `used` names each of the tree's layers once, and nothing else.
spec fn names_layers_of(used: [Text], plan: Plan, layer_names: [Text], tree: Int) -> Bool {
  layer_names.size == plan.layers.size and are_distinct(used) and every name: Text {
    used.has(name)
      == any layer, users in plan.layers { users.has(tree) and layer_names[layer] == name }
  }
}

fn layers_of(plan: Plan, layer_names: [Text], tree: Size) -> List<Text> {
  require layer_names.size == plan.layers.size
  proved require are_distinct(layer_names)

  claim names_layers_of(result, plan, layer_names, tree)

  var used = List<Text>()
  for layer, users in plan.layers {
    if users.has(tree) { used.push(layer_names[layer]) }
  }

  used
}

// Adds a layer or a remainder, with the files' bytes taken from `tree`.
fn add_part(edit folder: TreeWriter, part: Part, tree: Path, listed: [Entry]) -> Amount {
  claim before io.Folder.open_to_read(opened) { identical(opened, tree) }
  claim before archive.pack(_, packed, _) { packed == listed }
  claim if succeeds { archive.pack.calls.size == 1 }

  top = io.Folder.open_to_read(tree)
  folder.add_file("{part.stem()}.tar", add => archive.pack(top, listed, add))
  folder.add_file("{part.stem()}.txt", add => for entry in listed { add("{entry.line()}\n") })
  Amount { entries: listed.size, bytes: listed.sum(entry => entry.bytes()) }
}
