// The whole pass, from source text to flat text.
import ./audit
import ./lower
import ./names { FlatNames }
import ./parser
import ./plan { Plan }
import ./printer
import ./syntax { Statement }
import ./usage { Usage }

// `flat` is read back from `flat_text`, so what's checked and run is just what the user is shown.
pub data Compiled {
  script: List<Statement>,
  found: Usage,
  made: Plan,
  flat_names: FlatNames,
  flat_text: Text,
  flat: List<Statement>,
}

pub fn compile(source: Str) -> Compiled {
  claim if succeeds { audit.is_flat(result.flat) }

  script = parser.parse(source)
  found = usage.resolve(script)
  made = plan.decide(found)
  flat_names = names.choose(found, made)
  flat_text = printer.print(lower.lower(script, found, made, flat_names))

  flat = parser.parse_flat(flat_text) catch _ { panic("the pass's output can't be read back") }
  if not audit.is_flat(flat) { panic("the pass's output isn't flat") }
  Compiled { script, found, made, flat_names, flat_text, flat }
}
