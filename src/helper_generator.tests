// Generates scripts that are just short functions, which share variables and call each other back.
import random
import ./generator { BlockShape, Dialect, Generator }
import ./list_generator { for_loop, list_term }
import ./sample { Block, Script, Step }

pub fn generate_helpers(seed: Int) -> Script {
  var writer = Generator { rng: random.new(seed), dialect: Dialect { block, term: list_term } }
  writer.script(inner => inner.helpers())
}

fn block(edit writer: Generator, shape: BlockShape) -> Block { writer.short_block(shape) }

// Writes a few functions, two numbers that they share, and a variable that holds one of them.
fn Generator.helpers(edit self) -> Block {
  functions = ["f", "g", "h", "k"].map(name => @new_entity(name, :action, is_function: true))
  numbers = ["a", "b"].map(name => @new_entity(name, :number))
  hook = @new_entity("hook", :action)
  var block = Block { declared: functions + numbers + [hook] }
  @visible.extend(block.declared)

  for id in functions { @definition(id, 2) }
  block.steps.push(@constant_declaration(numbers[0], 1))
  block.steps.push(@variable(hook, 0))
  if @rng.chance(0.1) { block.steps.push(@call_helper()) }
  block.steps.push(@constant_declaration(numbers[1], 2))
  for _ in 0..4 {
    if @rng.chance(0.3) { block.steps.push(@increase(numbers[@rng.below(2)])) }
    block.steps.push(@call_helper())
  }

  block
}

// The body of a function or of a loop declares nothing, and only uses what the helpers share.
fn Generator.short_block(edit self, shape: BlockShape) -> Block {
  var block = Block {}
  for _ in 0..=@rng.below(2) {
    number = @in_scope()[@pick("a b")]
    block.steps.push(match @rng.below(10) {
      0..=2 => @increase(number)
      3..=4 => @call_hook(@in_scope()["hook"])
      5 => @call_helper()
      6 if shape.depth > 0 => if @rng.chance(0.5) { @two_turns(0) } else { for_loop(edit self, 0) }
      else => @print_name(number)
    })
  }

  if shape.is_body { block.steps.push(@leave(0)) }
  block
}

// The call's argument is often another call.
fn Generator.call_helper(edit self) -> Step {
  @text.add("print(")
  at = @text.size
  call = @call(@action(0, :called), at, 1)
  @text.add(");\n")
  :print([call])
}
