// The faces of the diagram's cards. Each is drawn from its own top left corner.
import icons { Icon }
import ../rules/estimate { Finding }
import ../rules/figures
import ../rules/layout { Card, end_height, end_width, portion_width }
import ./words { EntryIcon, KindIcon, about_if, estimated_kg, kg, shortened, species_label }

// This many characters show "Arrowtooth flounder", the longest name that the form suggests.
const longest_name = 19

// A portion's card is narrower, so a name with more characters than this is drawn condensed.
const longest_plain_name = 15

pub view PortionFace(card: Card) {
  live is_sample = card.entry.kind == :sample
  live tag = match card.entry.fate {
    _ if @is_sample => "×{figures.factor(card.multiplier)}"
    :unrecorded => ""
    else => card.entry.fate.name
  }

  live tag_width = if @is_sample { 15.0 + text_width(@tag, 13.0) } else { text_width(@tag, 11.0) }
  live tag_x = portion_width - 14.0 - @tag_width

  // A long weight is set smaller, so that it stops short of the tag.
  live weight = kg(card.entry.weight)
  live weight_size = min(15.0, (@tag_x - 14.0) / text_width(@weight, 1.0))

  <rect class="face" width={portion_width} height={card.frame.height} rx="10"/>
  <g class="symbol" transform="translate(12 11)"><EntryIcon entry={card.entry}/></g>
  <text
    class="name"
    x="34"
    y="24"
    textLength={
      if card.entry.name.char_count() > longest_plain_name { portion_width - 46.0 } else { none }
    }
    lengthAdjust="spacingAndGlyphs"
  >
    {shortened(card.entry.name, longest_name)}
  </text>
  <text class="weight" x="12" y="46" font-size={@weight_size}>{@weight}</text>
  if @is_sample {
    <g class="multiplier" transform="translate({@tag_x} 31)">
      <rect width={@tag_width} height="20" rx="10"/>
      <text x={@tag_width / 2.0} y="14.5">{@tag}</text>
    </g>
  } else {
    <text class="fate" x={portion_width - 14.0} y="46">{@tag}</text>
  }
  if card.hidden_entries > 0 {
    <text class="hides" x="12" y="66">"Hides {hidden_in(card)}"</text>
  }
}

pub fn hidden_in(card: Card) -> Text { card.hidden_entries.with_noun("entry", "entries") }

// This is a guess from the width of a digit, since nothing is measured.
fn text_width(text: Str, font_size: F64) -> F64 { 0.52 * font_size * F64(text.char_count()) }

pub view EndFace(card: Card, finding: Finding) {
  live record = finding.record

  <rect class="face" width={end_width} height={end_height} rx="8"/>
  <g class="symbol" transform="translate(11 15)">
    if @record.species is none {
      <Icon name={icons.circle_dashed} width="16" height="16"/>
    } else {
      <KindIcon kind={card.entry.kind}/>
    }
  </g>
  <text class="name" x="36" y="20">{shortened(species_label(@record.species), longest_name)}</text>
  <text class="note" x="36" y="37">
    {about_if(finding.is_weight_worked_out(), kg(@record.weight))}
    if finding.number_on_deck() is some(number) {
      " · {about_if(finding.is_number_worked_out(), "{figures.part_fish(number)} fish")}"
    }
  </text>
  <text class="estimate" x={end_width - 12.0} y="20">
    {about_if(finding.is_weight_worked_out(), estimated_kg(finding.weight))}
  </text>
  <text class="note basis" x={end_width - 12.0} y="37">
    {basis_label(finding, card.multiplier)}
  </text>
}

fn basis_label(finding: Finding, multiplier: F64) -> Text {
  match finding.record.basis {
    :counted => "counted in full"
    :sampled => "×{figures.factor(multiplier)}"
    :weighed if finding.record.species is none => "no sample"
    :weighed => "weighed whole"
  }
}
