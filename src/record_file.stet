// Keeps the record in a JSON file, which several windows may share.
import io
import json
import settings
import ./record { Record }

pub fn usual_path() -> Path {
  folder = settings.path("XDG_STATE_HOME/greens")
    else settings.path("LOCALAPPDATA/greens")
    else settings.path("HOME/.local/state/greens")
    else fail settings.invalid("HOME", "it isn't set, so name a file with --record")
  io.make_private_folders(folder)
  "{folder}/record.json"
}

// Adds the attempts that the file lacks, and returns all that it then holds. A file that isn't a
// record is left as it is. `wait` is how long to wait for another window's save.
pub fn merge(path: Path, record: Record, wait: Duration) -> Record {
  var merged = Record.new()
  io.update(path, wait: wait, f: contents => {
    // What's written keeps all that the file held, in order, and then just the attempts it lacked.
    claim if succeeds {
      json.spells(result[..result.size - 1], merged)
        and if record_in(contents) returns saved {
          every id: Text {
            merged.attempts.get(id) == (saved.attempts.get(id) else record.attempts.get(id))
          } and merged.attempts.keys().first_items(saved.attempts.size) == saved.attempts.keys()
        }
    }

    merged = record_in(contents)
    merged.add_all(record)
    (json.encode(merged) + "\n").into_bytes()
  })

  merged
}

fn record_in(contents: [u8]?) -> Record {
  if contents is some(saved) { json.decode_saved<Record>(saved) } else { Record.new() }
}
