// Chooses which sets of trees get a layer. Finding the best choice is NP-hard, so this adds the
// most useful layer that it can find, one at a time, and then tries to replace each with a better
// one.
import bitset { BitSet }
import cores
import ./placement { Placement }
import ./survey { Survey }

// These set how hard the search tries. They don't limit its input.
const seed_groups = 32  // how many groups suggest layers in each round
const climbs = 4        // how many of the suggestions are improved a tree at a time
const max_trials = 64   // how many times a layer may be taken out to look for a better one

// All the entries that exactly these trees have. They're placed alike, so only their total matters.
data Group { holders: BitSet, bytes: Size }

// `placements` has an item for each group.
type Choice { layers: List<BitSet>, placements: List<Placement>, saved: Int }
  claim are_shared(@layers)

data Candidate { trees: BitSet, gain: Int }

spec fn are_shared(layers: [BitSet]) -> Bool {
  every trees in layers { trees.count() >= 2 }
}

spec fn are_used(layers: [BitSet], groups: [Group]) -> Bool {
  every layer in 0..layers.size {
    any group in groups { placement.goes_in(group.holders, layers, layer) }
  }
}

// Returns the trees of each layer, largest layer first.
pub fn choose_layers(survey: Survey, limit: Size) -> List<BitSet> {
  claim result.size <= limit

  // Every layer saves bytes: it has two trees or more, and holds an entry that costs some.
  claim are_shared(result)
  claim every layer in 0..result.size {
    any entry, holders in survey.holders {
      entry.bytes() > 0 and placement.goes_in(holders, result, layer)
    }
  }

  // Giving the best groups a layer each is the choice to beat. If they all get one, nothing can.
  groups = shared_groups(survey)
  plain = Choice.new(groups, groups.first_items(limit).map(group => group.holders))
  if groups.size <= limit { return plain.layers }

  search = Search { groups, tree_count: survey.tree_count, limit }
  grown = search.grow(Choice.new(groups, []))
  search.refine(if grown.saved >= plain.saved { grown } else { plain }).layers
}

spec fn Group.comes_from(self, survey: Survey) -> Bool {
  @holders.count() >= 2
    and any entry, holders in survey.holders { entry.bytes() > 0 and identical(holders, @holders) }
}

// The groups that a layer could save bytes on, starting with the one where it would save most.
fn shared_groups(survey: Survey) -> List<Group> {
  claim every group in result { group.comes_from(survey) }

  var by_holders = Map<List<u64>, Group>()
  for entry, holders in survey.holders {
    invariant every _, group in by_holders { group.comes_from(survey) }

    if entry.bytes() == 0 or holders.count() < 2 { continue }
    edit group = by_holders.get_or_insert_by(holders.key(), () => Group { holders, bytes: 0 })
    group.bytes += entry.bytes()
  }

  var groups = by_holders.values()
  groups.sort_by_int(group => -group.bytes * (group.holders.count() - 1))
  groups
}

// Places every group, and leaves out the layers that none of them uses.
fn Choice.new(groups: [Group], take layers: List<BitSet>) -> Choice {
  proved require are_shared(layers)

  claim result.layers.size <= (old layers).size
  claim are_used(result.layers, groups)

  layers.sort_by_int(trees => -trees.count())
  placements = cores.map(groups, group => placement.place(group.holders, layers))

  var is_used = List.filled(layers.size, false), saved = 0
  for index, group in groups {
    invariant every layer, used in is_used {
      if used {
        any done in 0..index {
          any placed in placements[done].layers { placed == layer }
        }
      }
    }

    for layer in placements[index].layers { is_used[layer] = true }
    saved += group.bytes * (group.holders.count() - placements[index].copies())
  }

  unused = is_used.find(false) else return Choice { layers, placements, saved }
  _ = layers.remove(unused)
  Choice.new(groups, layers)
}

type Search { groups: [Group], tree_count: Size, limit: Size }

// Adds layers until the limit is reached, or none is found that saves more.
fn Search.grow(self, take start: Choice) -> Choice {
  claim if (old start).layers.size <= @limit { result.layers.size <= @limit }
  claim if are_used((old start).layers, @groups) { are_used(result.layers, @groups) }

  var choice = start
  while choice.layers.size < @limit {
    candidate = @best_addition(choice) else break
    larger = Choice.new(@groups, choice.layers + [candidate.trees])
    if larger.saved <= choice.saved { break }
    choice = larger
  }

  choice
}

// A layer that was best when it was added may not be once the others are there.
fn Search.refine(self, take start: Choice) -> Choice {
  claim if (old start).layers.size <= @limit { result.layers.size <= @limit }
  claim if are_used((old start).layers, @groups) { are_used(result.layers, @groups) }

  var best = start, failures_in_a_row = 0
  for turn in 0..max_trials {
    if failures_in_a_row >= best.layers.size { break }

    var others = copy best.layers
    _ = others.remove(others.size - 1 - turn % others.size)
    trial = @grow(Choice.new(@groups, others))
    if trial.saved > best.saved {
      (best, failures_in_a_row) = (trial, 0)
    } else {
      failures_in_a_row += 1
    }
  }

  best
}

fn Search.best_addition(self, choice: Choice) -> Candidate? {
  claim if result is some(best) { best.trees.count() >= 2 }

  var candidates =
    cores.map(@suggestions(choice), trees => Candidate { trees, gain: @gain(choice, trees) })
  candidates.sort_by_int(candidate => -candidate.gain)
  climbed = cores.map(candidates.first_items(climbs), candidate => @climb(choice, candidate))
  try climbed.max_by(candidate => candidate.gain)
}

// Looks at the groups that waste the most bytes, and suggests each one's holders, those of them
// that no layer serves, and the trees that two such groups have in common.
fn Search.suggestions(self, choice: Choice) -> List<BitSet> {
  claim are_shared(result)

  var wasteful = List.filled_by(@groups.size, index => index)
  wasteful.retain(index => choice.placements[index].copies() > 1)
  wasteful.sort_by_int(index => -@groups[index].bytes * (choice.placements[index].copies() - 1))
  seeds = wasteful.first_items(seed_groups)

  var suggested = List<BitSet>()
  for position, seed in seeds {
    suggested.push(choice.placements[seed].rest)
    for other in seeds[..position + 1] {
      var common = copy @groups[seed].holders
      common.retain_all(@groups[other].holders)
      suggested.push(common)
    }
  }

  var seen = Set<List<u64>>()
  suggested.retain(trees => trees.count() >= 2 and seen.add(trees.key()))
  suggested
}

// Adds and removes single trees for as long as that helps, trying the most promising ones first.
fn Search.climb(self, choice: Choice, start: Candidate) -> Candidate {
  claim if start.gain >= 0 and start.trees.count() >= 2 { result.trees.count() >= 2 }

  var best = copy start
  loop {
    var moves =
      List.filled_by(@tree_count, tree => (tree, @gain(choice, toggled(best.trees, tree))))
    moves.retain(((_, gain)) => gain > best.gain)
    if moves.is_empty() { return best }

    moves.sort_by_int(((_, gain)) => -gain)
    for (tree, _) in moves {
      trees = toggled(best.trees, tree)
      gain = @gain(choice, trees)
      if gain > best.gain { best = Candidate { trees, gain } }
    }
  }
}

fn toggled(trees: BitSet, tree: Size) -> BitSet {
  var changed = copy trees
  if not changed.remove(tree) { changed.add(tree) }
  changed
}

// Estimates the bytes that one more layer would save. To use it, a group has to give up the layers
// that overlap it. This is the search's inner loop, so it doesn't look for others to take their
// place.
fn Search.gain(self, choice: Choice, trees: BitSet) -> Int {
  claim result >= 0
  claim if trees.count() < 2 { result == 0 }

  copies_saved = trees.count() - 1
  copies_lost = choice.layers.map(layer => if layer.has_any(trees) { layer.count() - 1 } else { 0 })

  var gain = 0
  for index, group in @groups {
    if not group.holders.has_all(trees) { continue }
    lost = choice.placements[index].layers.sum(layer => copies_lost[layer])
    gain += group.bytes * max(copies_saved - lost, 0)
  }

  gain
}
