// What each party is called, which aunt keeps watch there, and its address.
import ./art/people { Person }
import ./rules/party { Party }

pub table title(party: Party) -> Str {
  :tea     => "Afternoon tea"
  :supper  => "Garden supper"
  :wedding => "The big wedding"
}

pub table aunt_at(party: Party) -> Person {
  :tea     => :aunt_tilly
  :supper  => :aunt_vera
  :wedding => :aunt_zora
}

pub fn address(party: Party, seed: Int) -> Href { "?party={party.name}&seed={seed}" }

pub fn review_address(party: Party, seed: Int) -> Href {
  "?party={party.name}&seed={seed}&review=true"
}
