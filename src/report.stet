// Sums up a plan for the engineers who have to judge it.
import printf
import system
import unicode
import ./entries
import ./manifest { Layer, Manifest, Model }

// `unique_bytes` is what the trees would take if every entry were stored once.
pub fn describe(plan: Manifest, unique_bytes: Int) -> Text {
  stored =
    plan.layers.sum(layer => layer.contents.bytes) + plan.models.sum(model => model.remainder.bytes)
  saved = plan.layers.sum(layer => bytes_saved(layer))
  totals: List<List<Text>> = [
    ["Surveyed", size(stored + saved), "in {plan.models.size.with_noun("tree", "trees")}"],
    [
      "Stored",
      size(stored),
      "in {plan.layers.size.with_noun("layer", "layers")} and the remainders",
    ],
    [
      "Saved",
      size(saved),
      "of the {size(stored + saved - unique_bytes)} that unlimited layers would save",
    ],
  ]

  var sections: List<Text> = [unicode.format_table(totals, [:left, :right])]
  if not plan.layers.is_empty() { sections.push(layer_table(plan)) }
  sections.push(model_table(plan.models))
  sections.map(section => "{section.trim_end()}\n").join("\n")
}

fn bytes_saved(layer: Layer) -> Int { layer.contents.bytes * (layer.models.size - 1) }

fn layer_table(plan: Manifest) -> Text {
  var rows: List<List<Text>> = [["Layer", "Entries", "Size", "Saves", "Models"]]
  for layer in plan.layers {
    rows.push([
      layer.name,
      layer.contents.entries.with_commas(),
      size(layer.contents.bytes),
      size(bytes_saved(layer)),
      "{layer.models.size} of {plan.models.size}",
    ])
  }

  unicode.format_table(rows, [:left, :right, :right, :right, :right])
}

fn model_table(models: [Model]) -> Text {
  var rows: List<List<Text>> = [["Model", "Own entries", "Own size", "Layers"]]
  for model in models {
    rows.push([
      entries.escaped(system.raw_name_bytes(model.name)),
      model.remainder.entries.with_commas(),
      size(model.remainder.bytes),
      if model.layers.is_empty() { "-" } else { model.layers.join(" ") },
    ])
  }

  unicode.format_table(rows, [:left, :right, :right])
}

fn size(bytes: Int) -> Text { printf.format_size(bytes, :decimal) }
