// What money may be spent on.
import ./wording { listing }

// A purpose goes by its name, such as "Roof". It's never renamed, since that would change what
// people gave for.
pub type Purpose = Text
  where not it.is_blank() and it.char_count() <= 40, "Name a purpose in up to 40 characters."

pub type Purposes = List<Purpose> where not it.is_empty(), "Choose at least one purpose."

// The purposes that a gift allows.
pub type Scope = only(Purposes) | anything

pub fn Scope.allows(self, purpose: Str) -> Bool {
  // The search, its check and the store's rules all call this, so it has a claim of its own.
  claim result
    == (self is :anything or (self is :only(named) and any one in named { one == purpose }))

  match self {
    :only(purposes) => purposes.any(it => it == purpose)
    :anything => true
  }
}

// A gift for anything names no purposes.
pub fn Scope.named(self) -> List<Purpose> {
  claim every purpose: Purpose {
    result.has(purpose) == (self is :only(_) and @allows(purpose))
  }

  if self is :only(purposes) { purposes } else { [] }
}

// A gift that allows more is more use later, so the broadest are kept for last.
pub fn Scope.breadth(self) -> Int {
  if self is :only(purposes) { purposes.size } else { Int.max_value() }
}

// This follows "for", as in "for Music or Children".
pub fn Scope.describe(self) -> Text {
  match self {
    :only(purposes) => listing(purposes.map(it => Text(it)), "or")
    :anything => "any purpose"
  }
}
