// The ways to isolate a point.
import json { Json }
import sql { Row }

// A method is saved by its name, so another can be added anywhere in the ranking.
pub type Method =
  | single_valve
  | double_block
  | double_block_and_bleed
  | double_block_and_bleed_spool_removed

pub Method is Json
pub Method is Row

// The stricter method has the higher rank.
pub table Method.rank(self) -> Int {
  :single_valve                         => 1
  :double_block                         => 2
  :double_block_and_bleed               => 3
  :double_block_and_bleed_spool_removed => 4
}

// The whole ranking, as NOTES.md gives it.
claim Method.single_valve.rank()
  < Method.double_block.rank()
  < Method.double_block_and_bleed.rank()
  < Method.double_block_and_bleed_spool_removed.rank()

claim every method: Method {
  Method.single_valve.rank() <= method.rank() <= Method.double_block_and_bleed_spool_removed.rank()
}

claim every a: Method, b: Method {
  if a.rank() == b.rank() { a == b }
}
