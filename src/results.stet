// A result of running a cell. Its id is a hash of its origin and its output, so a tablet can cite
// one that it hasn't uploaded yet, and an id can never come to mean another run.
import ./versions { Name }

pub type Digest = Text where versions.is_digest(it), "must be 64 lower-case hex digits"
pub type Inputs = Map<Name, Digest> where it.size <= versions.max_names
pub type Output = Text where it.size <= 1 << 20

// Tells apart two runs that defined different values, though they printed the same.
pub type Stamp = Text
  where 1 <= it.size <= 200 and not it.has('\n'), "must be one line of 1 to 200 bytes"

// `version` is the code that was run, and `inputs` has the result that each name was read from.
pub data Run { version: Digest, inputs: Inputs, stamp: Stamp, output: Output }

pub data SavedResult {
  id: Text,
  version: Text,
  inputs: Map<Text, Text>,
  stamp: Text,
  output: Text,
  author: Text,
}

pub fn Run.id(self, cell_id: Str) -> Text {
  inputs = @inputs.keys().sorted().map(name => "{name} {@inputs[name]}").join(" ")
  versions.digest("{cell_id}\n{@version}\n{inputs}\n{@stamp}\n{@output}")
}

pub fn Run.with_sorted_inputs(self) -> Run {
  Run { ..self, inputs: Map.of(@inputs.keys().sorted(), name => (name, @inputs[name])) }
}

pub fn Run.saved(self, cell_id: Str, author: Str) -> SavedResult {
  // Freshness is judged on what's saved, so that has to be the run that was uploaded.
  claim result.version == @version and result.stamp == @stamp and result.output == @output
  claim every name, id in @inputs { result.inputs.get(name) is some(cited) and cited == id }
  claim every name, _ in result.inputs {
    any sent, _ in @inputs { sent == name }
  }

  // The first stray name here is the one at fault. They're sorted now, and not as they're judged,
  // so that a result which an earlier build saved still shows the name that tablets were sent.
  inputs = Map.of_pairs(@with_sorted_inputs().inputs.map((name, id) => (Text(name), Text(id))))
  SavedResult {
    id: @id(cell_id),
    version: @version,
    inputs,
    stamp: @stamp,
    output: @output,
    author,
  }
}
