type Tree = Int where 0 <= it <= 4
type Variant = Int where 0 <= it <= 2

// Each row says which variant of one file each tree has. Variant 0 means that it has none.
fn tree_of(rows: [[Variant; 5]], tree: Size) -> List<Entry> {
  var found = List<Entry>()
  for index, row in rows {
    if row[tree] == 0 { continue }
    found.push(Entry { path: "f{index}".bytes, mode: 0o644, content: :file(row[tree], [0; 32]) })
  }

  found
}

test "any layers at all give each tree back" (rows: List<[Variant; 5]>, users: List<List<Tree>>) {
  var survey = Survey.new()
  for tree in 0..5 { survey.add_tree(tree_of(rows, tree)) }
  plan = Plan.new(survey, users.map(trees => BitSet.of(trees.map(tree => Size(tree)))))

  for tree in 0..5 {
    var rebuilt = plan.remainder_entries(tree)
    for layer, trees in plan.layers {
      if trees.has(tree) { rebuilt += plan.layer_entries(layer) }
    }

    expect rebuilt.sorted_by(entry => entry.path[..])
      == tree_of(rows, tree).sorted_by(entry => entry.path[..])
  }
}
