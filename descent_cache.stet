// Tells a comparison which definitions lead to which by way of their supertypes, and remembers it.
import ./definitions { Definition }
import ./meaning/fitting { descends_from }
import ./meaning/inference { has_distinct_names }
import ./scope { Scope }

// It works out only what it's asked, so a comparison pays nothing for the types that it never
// meets. Each key is the positions of a definition and of a goal.
pub type DescentCache { known: Map<(Size, Size), Bool> }

pub fn DescentCache.new() -> DescentCache { DescentCache { known: Map() } }

// Says whether a definition is the ancestor, or extends it however indirectly.
internal fn DescentCache.leads_to(edit self, name: Str, ancestor: Str, scope: Scope) -> Bool {
  proved require scope.is_faithful() and @is_right(scope.types)

  claim @is_right(scope.types) and result == descends_from(scope.types, name, ancestor)

  (start, goal) = (scope.position(name), scope.position(ancestor))
  proof fitting.descent_is_by_a_parent(scope.types, ancestor, ancestor)
  @known[(goal, goal)] = true

  // A definition stays on the stack until its parents are known. None extends itself, so that ends.
  var stack: List<Size> = [start]
  while stack.last() is some(here) {
    invariant @is_right(scope.types) and @known.has((goal, goal))
    invariant every position in stack { position < scope.types.size }

    if @known.has((here, goal)) {
      _ = stack.pop()
      continue
    }

    parents = scope.parents(here)
    unknown = parents.filter(parent => not @known.has((parent, goal)))
    if unknown.is_empty() {
      proof descent_is_by_these(scope.types, here, parents, ancestor)
      @known[(here, goal)] = parents.any(parent => @known[(parent, goal)])
    } else {
      stack.append(unknown)
    }
  }

  @known[(start, goal)]
}

pub spec fn DescentCache.is_right(self, types: [Definition]) -> Bool {
  every (start, goal), answer in @known {
    start < types.size
      and goal < types.size
      and answer == descends_from(types, types[start].name, types[goal].name)
  }
}

proof fn descent_is_by_these(types: [Definition], here: Int, parents: [Size], ancestor: Str) {
  require has_distinct_names(types), 0 <= here < types.size, types[here].name != ancestor
  require parents.size == types[here].supertypes.size
  require every i, parent in parents {
    parent < types.size
      and types[here].supertypes[i] is :instance(name, _)
      and types[parent].name == name
  }

  claim descends_from(types, types[here].name, ancestor)
    == any parent in parents { descends_from(types, types[parent].name, ancestor) }

  fitting.descent_is_by_a_parent(types, types[here].name, ancestor)
}
