// A rule as points are judged by it. Judgements and previews both go by which points it reaches.
import filters { Record }
import json { Json }
import sql { Row }
import server/row_ids { Id }
import ./access { Rules }
import ./condition { Condition }
import ./method { Kind, Method }

// A rule has its method's kind, or `any` if it's from before there were kinds. Such a rule may have
// been written for breakers, though it could only ask for a valve's method.
pub type RuleKind = valve | electrical | any
pub RuleKind is Json
pub RuleKind is Row

// The kind that a rule gets when a lead saves it with this method.
pub fn RuleKind.for_method(method: Method) -> RuleKind {
  match method.kind() {
    :valve => :valve
    :electrical => :electrical
  }
}

// One version of one rule.
pub data Citation is Json { id: Id<Rules>, version: Int, name: Text }

// `condition` is none if what was saved can't be read any more. Such a rule might cover any point.
pub data Rule { citation: Citation, condition: Condition?, method: Method, kind: RuleKind }

pub type Reach =
  | inside    // The rule's condition decides.
  | doubtful  // The rule is undecided, unless its condition is false.
  | outside   // The rule neither matches nor is undecided.

// How a rule with a method of this kind bears on a point, unless the rule's kind is `any`.
pub fn usual_reach(method_kind: Kind, point_kind: Kind?) -> Reach {
  known = point_kind else return :doubtful
  if known == method_kind { :inside } else { :outside }
}

// A rule of the kind `any` passes over no point.
pub fn Rule.reach(self, point_kind: Kind?) -> Reach {
  usual = usual_reach(@method.kind(), point_kind)
  if usual == :outside and @kind == :any { :doubtful } else { usual }
}

// Returns none if it's undecided, which is also so of a condition that can't be read.
pub fn Rule.matches(self, point_kind: Kind?, point_values: Record) -> Bool? {
  wording = try @condition
  match @reach(point_kind) {
    :inside => wording.matches(point_values)
    :doubtful => if wording.matches(point_values) == some(false) { false } else { none }
    :outside => false
  }
}
