// Chooses which sets of trees get a layer. Finding the best choice is NP-hard, so this adds the
// most useful layer that it can find, one at a time, and then tries to replace each with a better
// one.
import bitset { BitSet }
import cores
import ./placement { Placement }
import ./survey { Survey }

// These set how hard the search tries. They don't limit its input.
const seed_groups = 32  // how many groups suggest layers in each round
const climbs = 4        // how many of the suggestions are improved a tree at a time
const max_passes = 4    // how many times each layer may be reconsidered

// All the entries that exactly these trees have. They're placed alike, so only their total matters.
data Group { holders: BitSet, bytes: Size }

// A group as it's stored under some choice of layers.
data Stored { fitting: List<Size>, placed: Placement, copies: Int }

// `stored` has an item for each group.
type Choice { layers: List<BitSet>, stored: List<Stored>, saved: Int }

data Candidate { trees: BitSet, gain: Int }

// Returns the trees of each layer, largest layer first.
pub fn choose_layers(survey: Survey, limit: Size) -> List<BitSet> {
  claim result.size <= limit

  // Giving the best groups a layer each is the choice to beat. If they all get one, nothing can.
  groups = shared_groups(survey)
  plain = Choice.new(groups, groups.first_items(limit).map(group => group.holders))
  if groups.size <= limit { return plain.layers }

  search = Search { groups, tree_count: survey.tree_count, limit }
  grown = search.grow(Choice.new(groups, []))
  search.refine(if grown.saved >= plain.saved { grown } else { plain }).layers
}

// The groups that a layer could save bytes on, starting with the one where it would save most.
fn shared_groups(survey: Survey) -> List<Group> {
  var by_holders = Map<List<u64>, Group>()
  for entry, holders in survey.holders {
    if entry.bytes() == 0 or holders.count() < 2 { continue }
    edit group = by_holders.get_or_insert_by(holders.key(), () => Group { holders, bytes: 0 })
    group.bytes += entry.bytes()
  }

  var groups = by_holders.values()
  groups.sort_by_int(group => -group.bytes * (group.holders.count() - 1))
  groups
}

// Places every group, and leaves out the layers that none of them uses.
fn Choice.new(groups: [Group], take layers: List<BitSet>) -> Choice {
  claim result.layers.size <= (old layers).size

  layers.sort_by_int(trees => -trees.count())
  stored = cores.map(groups, group => {
    placed = placement.place(group.holders, layers)
    Stored {
      fitting: placement.fitting_layers(group.holders, layers),
      copies: placed.copies(),
      placed,
    }
  })

  var is_used = List.filled(layers.size, false), saved = 0
  for index, group in groups {
    for layer in stored[index].placed.layers { is_used[layer] = true }
    saved += group.bytes * (group.holders.count() - stored[index].copies)
  }

  unused = is_used.find(false) else return Choice { layers, stored, saved }
  _ = layers.remove(unused)
  Choice.new(groups, layers)
}

type Search { groups: [Group], tree_count: Size, limit: Size }

// Adds layers until the limit is reached, or none is found that saves more.
fn Search.grow(self, take start: Choice) -> Choice {
  claim if (old start).layers.size <= @limit { result.layers.size <= @limit }

  var choice = start
  while choice.layers.size < @limit {
    candidate = @best_addition(choice) else break
    larger = Choice.new(@groups, choice.layers + [candidate.trees])
    if larger.saved <= choice.saved { break }
    choice = larger
  }

  choice
}

// A layer that was best when it was added may not be once the others are there.
fn Search.refine(self, take start: Choice) -> Choice {
  claim if (old start).layers.size <= @limit { result.layers.size <= @limit }

  var best = start
  for _ in 0..max_passes {
    saved_before = best.saved
    for doubted in copy best.layers {
      others = best.layers.filter(trees => trees.key() != doubted.key())
      trial = @grow(Choice.new(@groups, others))
      if trial.saved > best.saved { best = trial }
    }

    if best.saved == saved_before { break }
  }

  best
}

fn Search.best_addition(self, choice: Choice) -> Candidate? {
  var candidates =
    cores.map(@suggestions(choice), trees => Candidate { trees, gain: @gain(choice, trees) })
  candidates.sort_by_int(candidate => -candidate.gain)
  climbed = cores.map(candidates.first_items(climbs), candidate => @climb(choice, candidate))
  try climbed.max_by(candidate => candidate.gain)
}

// Looks at the groups that waste the most bytes, and suggests each one's holders, those of them
// that no layer serves, and the trees that two such groups have in common.
fn Search.suggestions(self, choice: Choice) -> List<BitSet> {
  var wasteful = List.filled_by(@groups.size, index => index)
  wasteful.retain(index => choice.stored[index].copies > 1)
  wasteful.sort_by_int(index => -@groups[index].bytes * (choice.stored[index].copies - 1))
  seeds = wasteful.first_items(seed_groups)

  var suggested = List<BitSet>()
  for position, seed in seeds {
    suggested.push(choice.stored[seed].placed.rest)
    for other in seeds[..position + 1] {
      var common = copy @groups[seed].holders
      common.retain_all(@groups[other].holders)
      suggested.push(common)
    }
  }

  var seen = Set<List<u64>>()
  suggested.retain(trees => trees.count() >= 2 and seen.add(trees.key()))
  suggested
}

// Adds and removes single trees for as long as that helps, trying the most promising ones first.
fn Search.climb(self, choice: Choice, start: Candidate) -> Candidate {
  var best = copy start
  loop {
    var moves =
      List.filled_by(@tree_count, tree => (tree, @gain(choice, toggled(best.trees, tree))))
    moves.retain(((_, gain)) => gain > best.gain)
    if moves.is_empty() { return best }

    moves.sort_by_int(((_, gain)) => -gain)
    for (tree, _) in moves {
      trees = toggled(best.trees, tree)
      gain = @gain(choice, trees)
      if gain > best.gain { best = Candidate { trees, gain } }
    }
  }
}

fn toggled(trees: BitSet, tree: Size) -> BitSet {
  var changed = copy trees
  if not changed.remove(tree) { changed.add(tree) }
  changed
}

// The bytes that one more layer would save. A group may give up layers that it has to use this one.
fn Search.gain(self, choice: Choice, trees: BitSet) -> Int {
  if trees.count() < 2 { return 0 }

  var gain = 0, rest = BitSet.new()
  for index, group in @groups {
    if not group.holders.has_all(trees) { continue }
    stored = choice.stored[index]
    rest.clear()
    rest.add_all(group.holders)
    rest.remove_all(trees)

    var copies = 1
    for layer in stored.fitting {
      if rest.has_all(choice.layers[layer]) {
        rest.remove_all(choice.layers[layer])
        copies += 1
      }
    }

    gain += group.bytes * max(stored.copies - copies - rest.count(), 0)
  }

  gain
}
