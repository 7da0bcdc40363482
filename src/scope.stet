// Which kinds of point a rule bears on. Judgements and previews both go by this.
import ./method { Kind }

// `kind` is that of the rule's method. A rule that predates kinds may have been written for
// breakers, though it could only ask for a valve's method.
pub data Scope { kind: Kind, predates_kinds: Bool = false }

pub type Reach =
  | inside    // The rule's condition decides.
  | doubtful  // The rule is undecided, unless its condition is false.
  | outside   // The rule neither matches nor is undecided.

pub fn Scope.reach(self, point_kind: Kind?) -> Reach {
  if point_kind == some(@kind) { return :inside }
  if point_kind is none or @predates_kinds { :doubtful } else { :outside }
}
