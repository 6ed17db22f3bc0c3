// A plan's plan.json, which says what each model is made of.
import json { Json }

pub const file_name = "plan.json"

pub data Manifest { layers: List<Layer>, models: List<Model> }
pub Manifest is Json { is_saved = true }

pub data Amount { entries: Size, bytes: Size }
pub data Layer { name: Text, models: List<Text>, contents: Amount }

// `fingerprint` comes straight from the survey, so a rebuild can be checked against it.
pub data Model { name: Text, layers: List<Text>, remainder: Amount, fingerprint: Text }

// These are relative to the plan's folder. Each has a .tar, and a .txt that lists its entries.
pub fn layer_stem(layer: Str) -> Text { "layers/{layer}" }
pub fn remainder_stem(model: Str) -> Text { "remainders/{model}" }
