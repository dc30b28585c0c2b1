// The faces of the diagram's cards. Each is drawn from its own top left corner.
import icons { Icon }
import ../rules/estimate { Finding }
import ../rules/figures
import ../rules/layout { Card, end_height, end_width, portion_height, portion_width }
import ./words { EntryIcon, KindIcon, estimated_kg, kg, shortened, species_label }

pub view PortionFace(card: Card) {
  <rect class="face" width={portion_width} height={portion_height} rx="10"/>
  <g class="symbol" transform="translate(12 11)"><EntryIcon entry={card.entry}/></g>
  <text class="name" x="34" y="24">{shortened(card.entry.name, 15)}</text>
  <text class="weight" x="12" y="46">{kg(card.entry.weight)}</text>
  if card.entry.kind == :sample {
    <Multiplier label="×{figures.factor(card.multiplier)}"/>
  } else if card.entry.fate != :unrecorded {
    <text class="fate" x={portion_width - 14.0} y="46">{card.entry.fate.name}</text>
  }
}

view Multiplier(label: Str) {
  live width = 14.0 + 8.0 * F64(label.char_count())

  <g class="multiplier" transform="translate({portion_width - 14.0 - @width} 31)">
    <rect width={@width} height="20" rx="10"/>
    <text x={@width / 2.0} y="14.5">{label}</text>
  </g>
}

pub view EndFace(card: Card, finding: Finding) {
  live record = finding.record

  <rect class="face" width={end_width} height={end_height} rx="8"/>
  <g class="symbol" transform="translate(11 15)">
    if @record.species is none {
      <Icon name={icons.circle_dashed} width="16" height="16"/>
    } else {
      <KindIcon kind={card.entry.kind}/>
    }
  </g>
  <text class="name" x="36" y="20">{shortened(species_label(@record.species), 18)}</text>
  <text class="note" x="36" y="37">
    {kg(@record.weight)}
    if @record.count is some(count) { " · {count.with_commas()} fish" }
  </text>
  <text class="estimate" x={end_width - 12.0} y="20">{estimated_kg(finding.weight)}</text>
  <text class="note basis" x={end_width - 12.0} y="37">
    {basis_label(finding, card.multiplier)}
  </text>
}

fn basis_label(finding: Finding, multiplier: F64) -> Text {
  match finding.record.basis {
    :counted => "counted in full"
    :sampled => "×{figures.factor(multiplier)}"
    :weighed if finding.record.species is none => "no sample"
    :weighed => "weighed whole"
  }
}
