// The words and pictures that several views share.
import icons
import ../rules/entry { Entry, Fate, Kg, Kind }
import ../rules/figures
import ../rules/haul { haul_id }
import ../rules/raising { Raise }
import ../rules/totals { Amount }

pub table fate_label(fate: Fate) -> Str {
  :kept       => "Kept"
  :discarded  => "Discarded"
  :unrecorded => "Fate not recorded"
}

pub table kind_label(kind: Kind) -> Str {
  :sorted  => "Sorted portion"
  :sample  => "Sample"
  :species => "Species"
  :counted => "Counted in full"
}

pub table kind_hint(kind: Kind) -> Str {
  :sorted  => "Set apart and weighed whole, such as the discards. It speaks only for itself."
  :sample  => "A basket that stands for all that's left here. Several are pooled."
  :species => "All the fish of one species here. In a sample, they're scaled up."
  :counted => "Large animals, pulled out and counted one by one. They're never multiplied."
}

pub view KindIcon(kind: Kind) {
  match kind {
    :sorted => <icons.Icon name={icons.split} width="16" height="16"/>
    :sample => <icons.Icon name={icons.shopping_basket} width="16" height="16"/>
    :species => <icons.Icon name={icons.fish} width="16" height="16"/>
    :counted => <icons.Icon name={icons.tally_5} width="16" height="16"/>
  }
}

pub view EntryIcon(entry: Entry) {
  if entry.id == haul_id {
    <icons.Icon name={icons.ship} width="16" height="16"/>
  } else {
    <KindIcon kind={entry.kind}/>
  }
}

pub fn kg(weight: Kg) -> Text { "{figures.recorded(weight)} kg" }

pub fn estimated_kg(weight: Kg) -> Text { "{figures.estimated(weight)} kg" }

// A figure that rests on a mean weight mustn't pass for one that was typed.
pub fn about_if(is_worked_out: Bool, figure: Str) -> Text {
  if is_worked_out { "about {figure}" } else { figure }
}

pub fn weight_on_deck(entry: Entry) -> Text { about_if(not entry.is_weighed, kg(entry.weight)) }

pub fn raise_notice(raise: Raise) -> Text {
  "Raised {raise.sample.name} from {kg(raise.sample.weight)} to {kg(raise.weight)}."
}

pub fn weight_of(amount: Amount) -> Text {
  about_if(amount.has_worked_out_weight, estimated_kg(amount.weight))
}

// A number that leaves out fish that were only weighed mustn't pass for the whole number.
pub fn number_of(amount: Amount) -> Text {
  fish = "{figures.whole_fish(amount.number)} fish"
  if amount.uncounted == 0 { return about_if(amount.has_worked_out_number, fish) }
  if amount.number == 0 { "not counted" } else { "over {fish}" }
}

pub fn species_label(species: Text?) -> Text { species else "Unidentified" }

// Cuts a name down to fit a card, since SVG text doesn't wrap.
pub fn shortened(name: Str, most_chars: Int) -> Text {
  if name.char_count() <= most_chars { return name }
  var short = ""
  for char in name.chars {
    if short.char_count() == most_chars - 1 { break }
    short.push_char(char)
  }

  "{short.trim()}…"
}
