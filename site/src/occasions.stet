// What each party is called, which aunt keeps watch there, and its address.
import ./art/people { Person }
import ./rules/occasion { Occasion }
import ./rules/party { Party }

pub table title(party: Party) -> Str {
  :tea     => "Afternoon tea"
  :supper  => "Garden supper"
  :wedding => "The big wedding"
}

pub table aunt_at(party: Party) -> Person {
  :tea     => :aunt_tilly
  :supper  => :aunt_vera
  :wedding => :aunt_zora
}

pub fn address(occasion: Occasion) -> Href {
  (party, seed) = (occasion.party, occasion.seed)
  if occasion.has_rival { return "?party={party.name}&seed={seed}&rival=true" }
  "?party={party.name}&seed={seed}"
}

pub fn review_address(occasion: Occasion) -> Href { "{address(occasion)}&review=true" }
