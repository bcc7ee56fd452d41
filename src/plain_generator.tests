// Generates scripts of nested functions and variables, with no lists, `for`, `break` or `continue`.
import random
import ./draft { Draft }
import ./generator { BlockShape, Dialect, Generator }
import ./sample { Block, Script }

pub fn generate_plain(seed: Int) -> Script {
  var writer = Generator { rng: random.new(seed), dialect: Dialect { block } }
  writer.nested_script()
}

fn block(edit writer: Generator, shape: BlockShape) -> Block {
  var draft = Draft(edit writer, shape)
  draft.open(edit writer)
  for id in copy draft.block.declared { draft.declare(edit writer, id) }
  draft.add_statements(edit writer)
  if writer.rng.chance(writer.slip_rate) {
    name = writer.any_name()
    draft.misuse(edit writer, name)
  }

  draft.close(edit writer)
}
