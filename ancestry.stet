// Finds out which definitions lead to which, by way of their supertypes.
import ./definitions { Type }
import ./scope { Scope }

// It works out only what it's asked, so a comparison pays nothing for the types that it never
// meets. Each key is the positions of a definition and of a goal.
pub type Ancestry { known: Map<(Size, Size), Bool> }

pub fn Ancestry.new() -> Ancestry { Ancestry { known: Map() } }

// Says whether a definition is the ancestor, or extends it however indirectly.
pub fn Ancestry.leads_to(edit self, name: Str, ancestor: Str, scope: Scope) -> Bool {
  (start, goal) = (scope.position(name), scope.position(ancestor))
  @known[(goal, goal)] = true

  // A definition stays on the stack until its parents are known. None extends itself, so that ends.
  var stack: List<Size> = [start]
  while stack.last() is some(here) {
    if @known.has((here, goal)) {
      _ = stack.pop()
      continue
    }

    parents = scope.supertypes[here].map(supertype => scope.position(name_of(supertype)))
    unknown = parents.filter(parent => not @known.has((parent, goal)))
    if unknown.is_empty() {
      @known[(here, goal)] = parents.any(parent => @known[(parent, goal)])
    } else {
      stack.append(unknown)
    }
  }

  @known[(start, goal)]
}

pub fn name_of(supertype: Type) -> Str {
  :instance(name, _) = supertype else panic("only an instance is accepted as a supertype")
  name
}
