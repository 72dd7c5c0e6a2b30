// The crews, and what they can be told to do.
import ./surface { Coat }

pub type Trade = painters | riveters

pub table Crew | boss: Str | trade: Trade {
  morag        | "Morag"   | :painters
  tam          | "Tam"     | :painters
  ishbel       | "Ishbel"  | :riveters
}

// With `all_coats`, a crew stays until the paint is on, and stands idle while the primer dries.
pub table Order | label: Str  | trade: Trade | coat: Coat? {
  scrape        | "Scrape"    | :painters    | :scrape
  prime         | "Prime"     | :painters    | :prime
  paint         | "Paint"     | :painters    | :paint
  all_coats     | "Whole job" | :painters    | none
  replace       | "Replace"   | :riveters    | none
  touch_up      | "Touch up"  | :painters    | none
}

// `hours_worked` counts toward the coat, the touch-up or the replacement that's under way.
pub data Job { crew: Crew, order: Order, hours_worked: Size = 0, is_from_list: Bool = false }

// What a crew is doing in this hour. Each label reads on into a beam's name.
pub table Activity | label: Str           | is_work: Bool {
  scraping         | "Scraping"           | true
  priming          | "Priming"            | true
  painting         | "Painting"           | true
  touching_up      | "Touching up"        | true
  waiting          | "Primer drying on"   | false
  sheltering       | "Rain stops work on" | false
  rigging          | "Rigging"            | true
  riveting         | "Riveting"           | true
}

pub fn Crew.title(self) -> Text { "{@boss}'s {@trade.name}" }
