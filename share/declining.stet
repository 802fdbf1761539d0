// Why an offer was declined.

// A dispatcher picks one of these, and doesn't write a reason, which might name another's goods.
pub type Reason = price | fit | other

pub table Reason.label(self) -> Str {
  :price => "The price is too low"
  :fit   => "It doesn't suit this trip's load"
  :other => "We can't take it this time"
}
