// What a routine is given: symbols that it can't look into, and a context that combines them.
import ./expressions { Expression }
import ./stages { Stages }
import ./terms { Id, Terms }

// A symbolic value. Its fields are private, and it has no line for Equal, Shown or a format, so all
// that a routine can do with one is to move it, copy it or pass it to the context.
pub type Element { run_size: Size, id: Id }

// The operation that a routine combines elements with. It's unique, since what was done with a copy
// would go unrecorded.
pub unique type Context {
  size: Size,
  terms: Terms,
  stages: Stages = Stages(),
  no_copy: NoCopy<Text>? = none,
}
  claim numbers_its_steps(@terms, @size)

// Whether the inputs and the identity are the first terms, so that step n has the id size + n.
pub spec fn numbers_its_steps(terms: Terms, size: Size) -> Bool {
  terms.items.get(size) is some(:identity)
    and (every input in 0..size { terms.items[input] == :input(input) })
    and every id, term in terms.items { (term is :combined(_, _)) == (id > size) }
}

// A test may copy a unique value, but not one that has room for a seal on heap memory. With
// `must finish` instead, a routine that's generic in its context couldn't take a Context.
sealed NoCopy

// Whether `combine` accepts an element.
pub spec fn Context.has(self, element: Element) -> Bool {
  element.run_size == @size and element.id < @terms.items.size
}

// What an element stands for.
pub spec fn Context.expression_of(self, element: Element) -> Expression {
  @terms.expression_of(element.id)
}

// Whether all of an earlier context's elements still stand for what they did.
pub spec fn Context.extends(self, earlier: Context) -> Bool {
  every element: Element {
    if earlier.has(element) {
      @has(element) and @expression_of(element) == earlier.expression_of(element)
    }
  }
}

// Returns the element that changes nothing, if the identity law is declared. If it isn't, this is
// just one more symbol. Asking for it isn't work, but combining it is.
pub fn Context.identity(self) -> Element {
  claim @has(result) and @expression_of(result) is :identity

  Element { run_size: @size, id: @size }
}

// Returns left * right, and records the combination.
pub fn Context.combine(edit self, left: Element, right: Element) -> Element {
  claim @terms.items == old @terms.items + [:combined(left.id, right.id)]
  claim result.id == old @terms.items.size and @stages == old @stages
  claim @has(result) and @extends(old self)
  claim @expression_of(result)
    == :times((old self).expression_of(left), (old self).expression_of(right))

  Element { run_size: @size, id: @terms.add(:combined(@id_of(left), @id_of(right))) }
}

// Names the stage that the next combinations belong to, until another is named. This isn't work.
pub fn Context.name_stage(edit self, name: Str) {
  claim @terms == old @terms and @extends(old self)
  claim every id: Int {
    @stages.name_of(id) == if id < @terms.items.size { (old @stages).name_of(id) } else { name }
  }

  @stages.begin(@terms.items.size, name)
}

fn Context.id_of(self, element: Element) -> Id {
  if element.run_size != @size or element.id >= @terms.items.size {
    panic("the routine used an element from another run")
  }

  element.id
}

// Every term that a routine made, those that it returned, and the stages that it named.
pub data Circuit { terms: Terms, outputs: List<Id>, stages: Stages = Stages() }

pub spec fn Circuit.expressions(self) -> [Expression] {
  @outputs.map(id => @terms.expression_of(id))
}

// What a routine does when it's given the symbols x0, x1 and so on. See `run_to_end`.
pub spec fn circuit_of<E>(
  size: Size,
  routine: readonly fn(edit Context, [Element]) -> List<Element> fails E,
) -> Circuit fails E {
  Finished { context, returned } = run_to_end(size, routine)
  outputs = returned.map(element => element.id)
  Circuit { terms: context.terms, outputs, stages: context.stages }
}

// The expressions that a routine returns.
pub spec fn outputs_of<E>(
  size: Size,
  routine: readonly fn(edit Context, [Element]) -> List<Element> fails E,
) -> [Expression] fails E {
  circuit_of(size, routine).expressions()
}

// The routine is `readonly`, so that it can't keep an element for a later run, where the same id
// would stand for another term.
pub fn run<E>(
  size: Size,
  routine: readonly fn(edit Context, [Element]) -> List<Element> fails E,
) -> Circuit fails E {
  claim if succeeds { result == circuit_of(size, routine) }
  claim if succeeds { numbers_its_steps(result.terms, size) }

  Finished { context, returned } = run_to_end(size, routine)
  if context.size != size { panic("a routine can't swap its context for another") }
  outputs = returned.map(element => context.id_of(element))
  Circuit { terms: take context.terms, outputs, stages: take context.stages }
}

data Finished { context: Context, returned: List<Element> }

fn run_to_end<E>(
  size: Size,
  routine: readonly fn(edit Context, [Element]) -> List<Element> fails E,
) -> Finished fails E {
  // The routine is called once, with nothing recorded yet, and input i is the symbol xi.
  claim call_routine.calls.size == 1 except [routine]
  claim before call_routine(context, inputs, _) {
    inputs.size == size
      and context.terms.items.all(term => term is not :combined(_, _))
      and context.stages.items.is_empty()
      and every input, element in inputs {
        context.has(element) and context.expression_of(element) == :input(input)
      }
  } except [routine]

  // Its outputs and its record are kept just as it left them.
  claim if succeeds {
    any call_routine(context, _, _) returned elements {
      result.returned == elements
        and result.context.terms == context.terms
        and result.context.stages == context.stages
    }
  } except [routine]

  var context = fresh(size)
  returned = call_routine(edit context, symbols(size), routine)
  Finished { context, returned }
}

// A claim can't name a closure's calls, but it can name this function's.
fn call_routine<E>(
  edit context: Context,
  inputs: [Element],
  routine: readonly fn(edit Context, [Element]) -> List<Element> fails E,
) -> List<Element> fails E {
  routine(edit context, inputs)
}

fn fresh(size: Size) -> Context {
  claim result.size == size and result.terms.items.size == size + 1
  claim every input in 0..size { result.terms.items[input] == :input(input) }

  Context { size, terms: first_terms(size) }
}

// The inputs are the first terms, and the identity follows them.
pub fn first_terms(size: Size) -> Terms {
  claim result.items.size == size + 1 and numbers_its_steps(result, size)

  var terms = Terms()
  for input in 0..size { _ = terms.add(:input(input)) }
  _ = terms.add(:identity)
  terms
}

fn symbols(size: Size) -> List<Element> {
  claim result.size == size
  claim every input, element in result {
    fresh(size).has(element) and fresh(size).expression_of(element) == :input(input)
  }

  List.filled_by(size, input => Element { run_size: size, id: input })
}
