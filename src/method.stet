// The ways to isolate a point.
import json { Json }
import sql { Row }
import server/http

pub type Kind = valve | electrical
pub Kind is Json
pub Kind is http.Query

// Each kind's are listed from the weakest, as planners see them. A method is saved by its name, so
// another can be added anywhere in the ranking.
pub type Method =
  | single_valve
  | double_block
  | double_block_and_bleed
  | double_block_and_bleed_spool_removed
  | switch_locked_off
  | fuses_removed
  | racked_out
  | racked_out_and_grounded

pub Method is Json
pub Method is Row

pub table Method.kind(self) -> Kind {
  :single_valve                         => :valve
  :double_block                         => :valve
  :double_block_and_bleed               => :valve
  :double_block_and_bleed_spool_removed => :valve
  :switch_locked_off                    => :electrical
  :fuses_removed                        => :electrical
  :racked_out                           => :electrical
  :racked_out_and_grounded              => :electrical
}

// It's private, since it means nothing between methods of different kinds.
table Method.rank(self) -> Int {
  :single_valve                         => 1
  :double_block                         => 2
  :double_block_and_bleed               => 3
  :double_block_and_bleed_spool_removed => 4
  :switch_locked_off                    => 1
  :fuses_removed                        => 2
  :racked_out                           => 3
  :racked_out_and_grounded              => 4
}

pub fn Method.is_weaker_than(self, other: Method) -> Bool {
  @kind() == other.kind() and @rank() < other.rank()
}

// Both rankings, as README.md gives them.
claim Method.single_valve.kind() == :valve
  and Method.single_valve.is_weaker_than(:double_block)
  and Method.double_block.is_weaker_than(:double_block_and_bleed)
  and Method.double_block_and_bleed.is_weaker_than(:double_block_and_bleed_spool_removed)

claim Method.switch_locked_off.kind() == :electrical
  and Method.switch_locked_off.is_weaker_than(:fuses_removed)
  and Method.fuses_removed.is_weaker_than(:racked_out)
  and Method.racked_out.is_weaker_than(:racked_out_and_grounded)

claim every method: Method {
  not method.is_weaker_than(:single_valve)
    and not Method.double_block_and_bleed_spool_removed.is_weaker_than(method)
    and not method.is_weaker_than(:switch_locked_off)
    and not Method.racked_out_and_grounded.is_weaker_than(method)
}

claim every at, method in Method.all {
  every later in Method.all[at..] { not later.is_weaker_than(method) }
}

// Two methods are ranked exactly when they're of one kind, and then just one way.
claim every a: Method, b: Method {
  (a.is_weaker_than(b) or b.is_weaker_than(a)) == (a != b and a.kind() == b.kind())
    and not (a.is_weaker_than(b) and b.is_weaker_than(a))
}
