// Everyone who might be at a party. Each guest has their own initial and their own silhouette, so
// that a player can tell them apart after they've changed tables.
import random

pub type Hair = short | quiff | bob | long | bun | curls | puffs | braids | balding | waves
pub type Hat = bare | top_hat | sun_hat | beret | party_hat | turban | scarf | blossom | feather
pub type Detail = plain | glasses | moustache | beard | earrings | freckles
pub type Outfit = dress | suit | stripes | shawl

pub table Skin | color: Literal {
  fair         | "#fbd9c0"
  peach        | "#f0bd96"
  olive        | "#d9a06f"
  brown        | "#b0734a"
  deep         | "#8a5638"
}

pub table Tint | color: Literal {
  black        | "#2c2230"
  brown        | "#6b4029"
  ginger       | "#d0622b"
  blond        | "#ecc266"
  silver       | "#e4e0ea"
  lilac        | "#c9b2e6"
}

pub table Person | label: Str | skin: Skin | hair: Hair | tint: Tint | hat: Hat | detail: Detail
    | outfit: Outfit | color: Literal {
  ada        | "Ada"        | :fair  | :bob     | :black  | :bare      | :glasses   | :dress   | "#e0524d"
  bruno      | "Bruno"      | :peach | :balding | :brown  | :bare      | :moustache | :suit    | "#3f8f6b"
  cleo       | "Cleo"       | :deep  | :curls   | :black  | :bare      | :earrings  | :dress   | "#f4b93c"
  dev        | "Dev"        | :brown | :short   | :black  | :turban    | :beard     | :suit    | "#e8833a"
  elsa       | "Elsa"       | :fair  | :braids  | :blond  | :bare      | :plain     | :dress   | "#4f9fd8"
  femi       | "Femi"       | :deep  | :short   | :black  | :bare      | :glasses   | :stripes | "#2aa198"
  greta      | "Greta"      | :peach | :bob     | :blond  | :sun_hat   | :plain     | :dress   | "#ee85a8"
  hugo       | "Hugo"       | :fair  | :short   | :silver | :top_hat   | :moustache | :suit    | "#5a4a8a"
  iris       | "Iris"       | :fair  | :long    | :ginger | :bare      | :freckles  | :dress   | "#5aa552"
  jun        | "Jun"        | :peach | :quiff   | :black  | :bare      | :plain     | :suit    | "#d8465f"
  kofi       | "Kofi"       | :deep  | :balding | :silver | :bare      | :beard     | :suit    | "#3f74c9"
  lola       | "Lola"       | :olive | :long    | :black  | :blossom   | :earrings  | :dress   | "#b457b8"
  milo       | "Milo"       | :peach | :curls   | :ginger | :bare      | :freckles  | :stripes | "#3f74c9"
  nia        | "Nia"        | :brown | :puffs   | :black  | :bare      | :plain     | :stripes | "#ee6f96"
  otto       | "Otto"       | :fair  | :short   | :brown  | :beret     | :beard     | :stripes | "#c8403f"
  parisa     | "Parisa"     | :olive | :short   | :black  | :scarf     | :plain     | :dress   | "#2aa198"
  quinn      | "Quinn"      | :olive | :short   | :brown  | :party_hat | :glasses   | :suit    | "#8fb339"
  rosa       | "Rosa"       | :brown | :bun     | :brown  | :bare      | :earrings  | :dress   | "#f07f52"
  aunt_tilly | "Aunt Tilly" | :fair  | :waves   | :lilac  | :bare      | :glasses   | :shawl   | "#4c9a8a"
  aunt_vera  | "Aunt Vera"  | :olive | :bun     | :silver | :bare      | :glasses   | :shawl   | "#b8435c"
  aunt_zora  | "Aunt Zora"  | :deep  | :curls   | :silver | :blossom   | :glasses   | :shawl   | "#7654b8"
  winnie     | "Winnie"     | :peach | :waves   | :ginger | :feather   | :earrings  | :dress   | "#12796b"
}

// Picks who plays each guest. It has random numbers of its own, so a face gives no hint of a card.
pub fn cast(guest_count: Size, seed: Int) -> List<Person> {
  var rng = random.stream(seed, 1)
  rng.sample(
    Person.all.filter(person => person.outfit != :shawl and person != :winnie),
    guest_count,
  )
}

test "the largest party has enough guests, and no two share an initial" (seed: Int) {
  expect Set.of(cast(18, seed).map(person => person.label[0])).size == 18
}
