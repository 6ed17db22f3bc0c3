// Puts a model's layers and remainder back together, using nothing but the plan.
import io
import json
import ./archive
import ./entries
import ./manifest { Manifest, Model }
import ./tar

pub type Refusal = unknown_model(Text) | damaged_file(Text) | not_as_surveyed(Text)

pub Refusal is Shown {
  fn text(self) -> LogLine {
    match self {
      :unknown_model(model) => "the plan has no model named {model}"
      :damaged_file(path) => "{path} is damaged"
      :not_as_surveyed(model) => "the plan's archives don't add up to the surveyed tree of {model}"
    }
  }
}

// Passes on the model's whole tree as one tar archive. Nothing is passed on unless the parts add up
// to the tree that was surveyed.
pub fn write_tree<E>(plan: Path, model_name: Str, add: fn([u8]) fails E) {
  folder = io.Folder.open_to_read(plan)
  model = find_model(folder, model_name)
  parts = model.parts().map(part => folder.open("{part.stem()}.tar"))

  var members = List<(Size, archive.Member)>()
  for index, part in parts {
    found = archive.read_members(part) catch tar.Malformed {} {
      fail Refusal.damaged_file(part.name)
    }

    for member in take found { members.push((index, member)) }
  }

  // In this order, tar can fill a read-only folder before it sets the folder's mode.
  members.sort_with((a, b) => entries.is_before(a.1.entry.path, b.1.entry.path))
  if entries.fingerprint(members.map(((_, member)) => member.entry)) != model.fingerprint {
    fail Refusal.not_as_surveyed(model.name)
  }

  for (index, member) in members { archive.repack(parts[index], member, add) }
  add(tar.archive_end())
}

fn find_model(folder: io.Folder, name: Str) -> Model {
  saved = folder.read(manifest.file_name)
  described = json.decode_saved<Manifest>(saved) catch _ {
    fail Refusal.damaged_file(folder.name_of(manifest.file_name))
  }

  described.models.first_where(model => model.name == name) else fail Refusal.unknown_model(name)
}
