// The variance that `infer` finds for each kind of use in a body, and the mistakes that it refuses.
import variance { Case, Definition, Field, Type, Variance, infer }
import ../helpers/answers { problem_in, refusal }
import ../helpers/builders { binary, cell, generic, of, pair, sink, t, unit }

// Subject has this body, which may use a type of each variance.
fn world_with(body: Type) -> List<Definition> {
  [
    generic("Subject", body),
    generic("Phantom", unit()),
    generic("Source", pair(t(), unit())),
    generic("Sink", sink(t())),
    generic("Cell", cell(t())),
  ]
}

fn variance_in(body: Type) -> Variance { infer(world_with(body)).variance("Subject", "T") }

test "fields, payloads and results produce" {
  expect variance_in(t()) == :produced
  expect variance_in(pair(unit(), t())) == :produced
  expect variance_in(:variant([Case { name: "no" }, Case { name: "yes", payload: [t()] }]))
    == :produced
  expect variance_in(:function([], t())) == :produced
}

test "top and bottom may stand anywhere, and are no use" {
  extreme = each(Type.top, Type.bottom)
  expect variance_in(each(extreme, cell(extreme), of("Cell", extreme))) == :unused
  expect variance_in(:function([extreme], t())) == :produced
}

test "each function argument flips the direction" {
  expect variance_in(sink(t())) == :consumed
  expect variance_in(sink(sink(t()))) == :produced
  expect variance_in(sink(sink(sink(t())))) == :consumed
  expect variance_in(:function([t()], t())) == :both
}

test "a writable field goes both ways" {
  expect variance_in(each(cell(t()), cell(sink(t())), sink(cell(t())))) == :both
}

test "an argument goes the way that its parameter does" {
  expect variance_in(of("Source", t())) == :produced
  expect variance_in(of("Sink", t())) == :consumed
  expect variance_in(of("Sink", of("Sink", t()))) == :produced
  expect variance_in(of("Cell", of("Source", t()))) == :both
}

test "an argument for an unused parameter isn't a use" {
  phantom = of("Phantom", t())
  expect variance_in(each(phantom, cell(phantom), of("Phantom", cell(t())))) == :unused
}

test "a parameter that's only passed around a loop is unused" {
  again = of("Subject", t())
  expect variance_in(each(again, sink(again), cell(again), of("Subject", sink(t())))) == :unused

  analysis = infer([generic("Ping", sink(of("Pong", t()))), generic("Pong", cell(of("Ping", t())))])
  expect analysis.variance(each("Ping", "Pong"), "T") == :unused
}

test "a loop carries a use round until the answers settle" {
  expect variance_in(pair(t(), of("Subject", t()))) == :produced
  expect variance_in(pair(t(), sink(of("Subject", t())))) == :both
  expect variance_in(pair(t(), of("Subject", sink(t())))) == :both
  expect variance_in(pair(sink(t()), of("Subject", of("Subject", t())))) == :both
}

test "parameters that swap places share their uses" {
  swapped: Type = :instance("Swap", [:parameter("B"), :parameter("A")])
  analysis = infer([binary("Swap", pair(:parameter("A"), sink(swapped)))])
  expect analysis.variances("Swap") == [:produced, :consumed]
}

test "a type with no body is taken at its word, and at its worst without one" {
  declared = each(Variance.all)
  user = generic("User", of("Hidden", t()))
  expect infer([user, generic("Hidden", none, declared)]).variances("User") == [declared]
  expect infer([user, generic("Hidden", none)]).variances("User") == [:both]
}

test "a declaration on a type with a body changes no variance" {
  analysis = infer([generic("Box", t(), each(Variance.all)), generic("User", of("Box", t()))])
  expect analysis.variances(each("Box", "User")) == [:produced]
}

test "a mistake in a body is refused, even where it couldn't matter" {
  field = Field { name: "x", holds: t() }
  expect problem_in(world_with(of("Sorce", t()))) == :unknown_type("Sorce")
  expect problem_in(world_with(of("Phantom", :parameter("U")))) == :unknown_parameter("U")
  expect problem_in(world_with(:instance("Sink", []))) is some(:wrong_argument_count(_))
  expect problem_in(world_with(:record([field, field]))) == :duplicate_field("x")
  expect problem_in(world_with(:variant([Case { name: "x" }, Case { name: "x" }])))
    == :duplicate_case("x")
}

test "a refusal says which definition is wrong, and how" {
  expect refusal([generic("List", :instance("List", [t(), t()]))])
    == "in List: List takes 1 argument, not 2"
}

test "a question about a name that isn't there fails" {
  expect infer([]).variances("Box") fails :unknown_type("Box")
  expect infer([generic("Box", t())]).variance("Box", "U") fails :unknown_parameter("U")
}
