import ./facts { Facts }
import ./rules { Response, Rule }

pub fn at(elapsed: Duration) -> Moment { Moment.epoch() + elapsed }

pub fn line(id: Str) -> Response { Response { id, text: "Text of {id}" } }

// A rule for the occasion "idle", with no conditions.
pub fn pool_rule(name: Str, take pool: List<Response>) -> Rule {
  Rule { name, occasion: "idle", pool }
}

// The same, with one response whose id is the rule's name.
pub fn rule(name: Str) -> Rule { pool_rule(name, [line(name)]) }

// Facts in which each of these names is true.
pub fn flags(names: [Str]) -> Facts {
  var facts = Facts()
  for name in names { facts[name] = :flag(true) }
  facts
}
