// A melt's castings, each on a card like the tag that's wired to it.
import icons { Icon }
import ../../share/figures { Casting }
import ../../share/tally { Fate, fate_of }
import ../../src/ledger { Sheet }
import ./casting_buttons { FindingButtons, WeighingButtons }
import ./old_figures { Figure, Struck, replaced }
import ./wording { hours, kg }

pub view WeighButton(sheet: Sheet, ...button) {
  if sheet.parts.any(part => part.may.weigh is :enter) {
    <button class="primary" ...><Icon name={icons.weight}/>"Weigh a casting"</button>
  }
}

pub view CastingCards(sheet: Sheet, part: Int) {
  <div class="cards">
    for id, casting in sheet.figures.castings if casting.part == part key id {
      <CastingCard sheet={sheet} id={id} casting={casting}/>
    }
  </div>
}

table Line | label: Str {
  weight   | "Casting"
  sprues   | "Sprues"
  flaws    | "Flaws"
  repairs  | "Repairs"
}

fn text_of(casting: Casting, line: Line) -> Text {
  flaws = casting.finding?.flaws else []
  minutes = casting.finding?.repair_minutes else 0
  match line {
    :weight => kg(casting.weighing.weight)
    :sprues => kg(casting.weighing.sprues)
    :flaws if not flaws.is_empty() => flaws.map(flaw => flaw.label).join(", ")
    :repairs if minutes > 0 => hours(minutes)
    else => "None"
  }
}

table tone_of(fate: Fate) -> Literal {
  :sound    => "success"
  :repaired => "warning"
  :failed   => "danger"
  else      => ""
}

view CastingCard(sheet: Sheet, id: Text, casting: Casting) {
  live fate = fate_of(casting)
  live may = sheet.parts[casting.part].may

  <article class="card stack casting">
    <div class="row">
      <h3>{casting.weighing.piece}</h3>
      <span class="end">
        <Struck
          values={replaced(sheet, entered => Text(fate_of(try entered.castings.get(id)).label))}
        />
        <span class="badge {tone_of(@fate)}">{@fate.label}</span>
      </span>
    </div>
    <dl class="figures">
      for line in Line.all {
        value = text_of(casting, line)
        was = replaced(sheet, entered => text_of(try entered.castings.get(id), line))
        if value != "None" or not was.is_empty() {
          <Figure label={line.label} value={value} was={was}/>
        }
      }
    </dl>
    if casting.finding is some(finding) and not finding.note.is_blank() {
      <p class="muted">"“{finding.note}”"</p>
    }
    if sheet.repours.get(id) is some(next) {
      <p class="repour">
        "Poured again in " <a href="/melts/{next}">"melt {next}"</a> ". This failure still counts."
      </p>
    }
    <div class="row buttons">
      <FindingButtons number={sheet.number} id={id} casting={casting} may={@may}/>
      <WeighingButtons number={sheet.number} id={id} casting={casting} may={@may}/>
    </div>
  </article>
}
