// Works out what may run after each call of a generated script. It follows the generator's tree in
// the order of a run, where the pass compares offsets.
import ./sample { Block, Id, Script, Term }

pub type Callee = direct(Id) | unknown

// A call, and where its callee begins.
pub data Site { callee: Callee, at: Size }

// `in_arguments` pairs a call with each call in its arguments. `later` has a function, a call that
// it makes, and something that it may name after that call.
pub data Order {
  calls: Set<(Id, Callee)> = Set(),
  in_arguments: Set<(Site, Callee)> = Set(),
  later: Set<(Id, Site, Id)> = Set(),
}

type Tracer { script: read Script, order: Order, function: Id, made: List<Site> = [] }

pub fn order_of(script: Script) -> Order {
  var order = Order {}
  for function in script.functions() {
    var tracer = Tracer { script, order, function }
    tracer.block(script.entities[function].body)
    order = take tracer.order
  }

  order
}

fn Tracer.block(edit self, block: Block) {
  for step in block.steps {
    match step {
      :declare(_, term) | :assign(_, term, _) | :evaluate(term) | :leave(term) => @term(term)
      :set_item(list, index, value, _) => @terms([list, index, value])
      :print(terms) => @terms(terms)
      :choose(branches, otherwise) => {
        for branch in branches {
          @term(branch.condition)
          @block(branch.body)
        }

        @block(otherwise)
      }
      // A second turn shows all that can follow the first.
      :repeat(turn) => for _ in 0..2 {
        @term(turn.condition)
        @block(turn.body)
      }
      :walk(_, list, body, _) => {
        @term(list)
        for _ in 0..2 { @block(body) }
      }
      :jump(_) => {}
      :block(inner) => @block(inner)
    }
  }
}

fn Tracer.terms(edit self, terms: [Term]) {
  for term in terms { @term(term) }
}

fn Tracer.term(edit self, term: Term) {
  match term {
    :nil | :bool(_) | :int(_) | :string(_) => {}
    :name(id, _) | :lambda(id) => for call in @made { @order.later.add((@function, call, id)) }
    :unary(_, operand, _) => @term(operand)
    :binary(_, left, right, _) | :item(left, right, _) => {
      @term(left)
      @term(right)
    }
    :list(terms) | :builtin(_, terms, _) => @terms(terms)
    :call(callee, arguments, at) => {
      @term(callee)
      before = @made.size
      @terms(arguments)
      var call = Callee.unknown
      if callee is :name(id, _) | :lambda(id) and @script.entities[id].is_function {
        call = :direct(id)
      }

      site = Site { callee: call, at }
      for inner in @made[before..] { @order.in_arguments.add((site, inner.callee)) }
      @made.push(site)
      @order.calls.add((@function, call))
    }
  }
}
