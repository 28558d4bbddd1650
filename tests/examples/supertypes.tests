// How supertypes count as uses, and the mistakes that `infer` refuses in them.
import variance { Definition, Role, Type, infer }
import ../helpers/answers { compared, problem_in }
import ../helpers/builders {
  animal, cat, collections_and, extending, field, generic, of, sink, t, unit,
}

test "a supertype is a produced position" {
  analysis = infer(collections_and([extending("Source", [of("Sink", sink(t()))])]))
  expect analysis.variances("List") == [:produced]
  expect analysis.variances("MutableList") == [:both]
  expect analysis.variances("Source") == [:produced]
}

test "an inherited use counts for a replacement" {
  analysis = infer(collections_and([]))
  expect analysis.can_replace("List", [1], [2], (a, b) => a <= b)
  expect not analysis.can_replace("List", [2], [1], (a, b) => a <= b)
  expect analysis.find_mismatch("MutableList", [1], [2], (a, b) => a <= b)?.role.direction
    == :consumed
}

test "a path begins by saying which supertype it enters" {
  role = Role { definition: "MutableList", parameter: "T", direction: :consumed }
  expect infer(collections_and([])).explain(role).map(use => "{use}") == [
    "MutableList consumes T: supertype 2 (Sink) > Sink's T (consumed)",
    "Sink consumes T: field put > argument 1",
  ]
}

test "a supertype's uses add to what's declared, and can go against it" {
  body = each(none, Type.record([]))
  log = Definition { ..generic("Log", body, :produced), supertypes: [of("Sink", t())] }
  analysis = infer(collections_and([log]))
  expect analysis.variance("Log", "T") == if body is none { :both } else { :consumed }

  consumed = Role { definition: "Sink", parameter: "T", direction: :consumed }
  expect analysis.violations().map(violation => violation.use.path)
    == [[:supertype("Sink", 0), :through(consumed)]]
}

test "a type with no body is trusted even where its declaration is rejected" {
  log = Definition { ..generic("Log", none, :unused), supertypes: [of("Sink", t())] }
  analysis = infer(collections_and([log]))
  expect analysis.violations().map(violation => "{violation}")
    == ["T is declared unused, but Log consumes T: supertype 1 (Sink) > Sink's T (consumed)"]
  expect analysis.variance("Log", "T") == :consumed
  expect compared(analysis, of("Log", animal()), of("Log", cat())) == "fits"
  expect compared(analysis, of("Log", cat()), of("Log", animal()))
    == "Log's T (consumed): Animal doesn't fit Cat"
}

test "a parameter that's only passed around a loop of supertypes is unused" {
  analysis = infer(collections_and([extending("Set", [of("Sink", of("Set", t()))])]))
  expect analysis.variance("Set", "T") == :unused
}

fn subject_extending(supertype: Type) -> List<Definition> {
  collections_and([extending("Subject", [of("List", t()), supertype])])
}

test "a supertype is checked for mistakes like a body" {
  expect problem_in(subject_extending(of("Lisp", t()))) == :unknown_type("Lisp")
  expect problem_in(subject_extending(of("Sink", sink(:parameter("U"))))) == :unknown_parameter("U")
  expect problem_in(subject_extending(:instance("Sink", []))) is some(:wrong_argument_count(_))
  expect problem_in(subject_extending(of("Sink", :record([field("x", t()), field("x", t())]))))
    == :duplicate_field("x")
}

test "a supertype has to be an instance" {
  supertype = each(unit(), t(), sink(t()), Type.top, Type.bottom, Type.record([]))
  problem = try problem_in(subject_extending(supertype))
  expect problem == :supertype_not_an_instance(1)
  expect "{problem}" == "supertype 2 isn't an instance of a defined type"
}
