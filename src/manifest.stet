// A plan's plan.json, which says what each model is made of.
import json { Json }

pub const file_name = "plan.json"

pub data Manifest { layers: List<Layer>, models: List<Model> }
pub Manifest is Json { is_saved = true }

pub data Amount { entries: Size, bytes: Size }
pub data Layer { name: Text, models: List<Text>, contents: Amount }

// `fingerprint` comes straight from the survey, so a rebuild can be checked against it.
pub data Model { name: Text, layers: List<Text>, remainder: Amount, fingerprint: Text }

// One of a plan's archives, by the name of its layer or its model.
pub type Part = layer(Text) | remainder(Text)

// This is relative to the plan's folder. Each part has a .tar, and a .txt that lists its entries.
pub fn Part.stem(self) -> Text {
  match self {
    :layer(name) => "layers/{name}"
    :remainder(model) => "remainders/{model}"
  }
}

pub proof fn parts_have_their_own_files(first: Part, second: Part) {
  claim (first.stem() == second.stem()) == (first == second)
}

pub spec fn Model.is_made_of(self, part: Part) -> Bool {
  match part {
    :layer(name) => @layers.has(name)
    :remainder(model) => model == @name
  }
}

pub fn Model.parts(self) -> List<Part> {
  claim every part: Part { result.has(part) == @is_made_of(part) }
  claim result.size == @layers.size + 1

  @layers.map(name => Part.layer(name)) + [Part.remainder(@name)]
}
