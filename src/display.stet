// The text of a value, as `print` shows it and as `+` joins it to a string.
import ./memory { Memory }
import ./syntax
import ./values { Address, Value }

pub fn text_of(memory: Memory, value: Value) -> Text {
  match value {
    :nil => "nil"
    :bool(truth) => "{truth}"
    :int(number) => "{number}"
    :string(string) => string.text()
    :list(address) => text_of_list(memory, address)
    :function(_) | :builtin(_) => "<function>"
    :cell(_) => "<cell>"
    :record(_) => "<record>"
    :placeholder(_) => "<pending>"
  }
}

// A list that's being printed, and how many of its items have been.
type Unclosed { list: Address, done: Size = 0 }

// A list may be a million deep, so this doesn't recurse into the lists inside it.
fn text_of_list(memory: Memory, outermost: Address) -> Text {
  var text = "[", path: List<Unclosed> = [Unclosed { list: outermost }]
  var on_path = Set.of([outermost])
  while path.pop() is some(Unclosed { list, done }) {
    next = memory.items(list).get(done) else {
      text.add("]")
      _ = on_path.swap_remove(list)
      continue
    }

    path.push(Unclosed { list, done: done + 1 })
    if done > 0 { text.add(", ") }
    match next {
      :list(inner) if on_path.has(inner) => text.add("[...]")
      :list(inner) => {
        text.add("[")
        path.push(Unclosed { list: inner })
        on_path.add(inner)
      }
      :string(string) => text.add(syntax.quoted(string.text()))
      else => text.add(text_of(memory, next))
    }
  }

  text
}
