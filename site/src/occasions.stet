// What each party is called, and which aunt keeps watch there.
import ./art/people { Person }
import ./rules/party { Party }

pub table title(party: Party) -> Str {
  :tea     => "Afternoon tea"
  :supper  => "Garden supper"
  :wedding => "The big wedding"
}

pub table aunt_at(party: Party) -> Person {
  :tea     => :aunt_tilly
  :supper  => :aunt_vera
  :wedding => :aunt_zora
}
