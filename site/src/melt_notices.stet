// The notice at the top of a melt's page, which says what the melt is waiting for, or that it's
// void.
import locale
import ../../share/stage { Stage }
import ../../src/ledger { Sheet, ShownEntry, ShownPart }
import ./sheet_parts { pour_of, section_id }
import ./sign_off { SignOffButton, SignOffDialog }

pub view MeltNotice(sheet: Sheet) {
  if sheet.is_void {
    <VoidNotice log={sheet.log}/>
  } else if sheet.figures.is_shared() {
    <SharedNotice sheet={sheet}/>
  } else {
    <LoneNotice sheet={sheet} part={sheet.parts[0]}/>
  }
}

view VoidNotice(log: List<ShownEntry>) {
  if log.last() is some(entry) and entry.deed is :discarded(reason) {
    <div class="alert void">
      <p>
        <strong>"Void. "</strong>
        "{entry.author} discarded this melt on {locale.date_time(entry.at)}: “{reason}”"
      </p>
    </div>
  }
}

// ## A crew that pours alone

table next_step(reached: Stage) -> Str {
  :weighing   => "The crew has yet to weigh its castings, so this melt isn't in the standings."
  :inspection => "Each casting counts as sound until someone from outside the crew inspects it."
  :ingots     => "The furnace lead has yet to weigh the ingots."
  :sign_off   => "Every figure is in. An inspector from outside the crew can sign it off."
  else        => ""
}

// This has the sign-off's button too. In a shared melt, each part has its own.
view LoneNotice(sheet: Sheet, part: ShownPart) {
  live reached = pour_of(sheet, part).stage()
  live has_castings_to_do =
    part.may.weigh is :enter or (part.may.inspect is :enter and @reached is :inspection)
  var is_confirming = false

  if not sheet.is_settled {
    <div class="alert warning row next-step">
      <p>
        <strong>"{@reached.label}. "</strong>
        {next_step(@reached)}
        if @reached is not :weighing and sheet.figures.furnace.ingots is none {
          " Any ingots count as loss until they're weighed."
        }
        if sheet.may.sign_off_from is some(day) {
          " It can be signed off as all loss from {locale.date(day, :long)}, by the date in UTC."
        }
      </p>
      if @has_castings_to_do {
        <a class="button" href="#{section_id(sheet, part)}">"Go to the castings"</a>
      }
      <SignOffButton sheet={sheet} part={part} on.click={@is_confirming = true}/>
    </div>
  }
  <SignOffDialog sheet={sheet} part={part} is_open={edit @is_confirming}/>
}

// ## A shared melt

fn names_of(parts: [ShownPart]) -> Text { parts.map(part => part.crew_name).join(", ") }

view SharedNotice(sheet: Sheet) {
  live unfinished = sheet.parts.filter(part => not sheet.figures.finished[part.index])

  if not sheet.is_settled {
    <div class="alert warning row next-step">
      <p>
        if not @unfinished.is_empty() {
          <strong>"Waiting for {names_of(@unfinished)} to finish weighing. "</strong>
          "Until then nobody bears the loss, and each crew is scored on its own metal."
        } else if sheet.figures.furnace.ingots is none {
          <strong>"Waiting for a furnace lead to weigh the ingots. "</strong>
          "Until then they're shared as loss."
        } else {
          <PartsAt sheet={sheet} reached={:sign_off}/>
          <PartsAt sheet={sheet} reached={:inspection}/>
          "The first sign-off locks every crew's weights."
        }
      </p>
      if sheet.parts.first_where(part => has_work(sheet, part)) is some(next) {
        <a class="button" href="#{section_id(sheet, next)}">"Go to {next.crew_name}"</a>
      }
    </div>
  }
}

view PartsAt(sheet: Sheet, reached: Stage) {
  live parts = sheet.parts.filter(part => pour_of(sheet, part).stage() == reached)

  if not @parts.is_empty() { <strong>"{reached.label}: {names_of(@parts)}. "</strong> }
}

// Whether a part is waiting for something that the reader can do.
fn has_work(sheet: Sheet, part: ShownPart) -> Bool {
  part.may.finish is :enter
    or (part.may.inspect is :enter and sheet.figures.awaits_inspection(part.index))
    or (part.may.sign_off is :enter and sheet.figures.is_complete(part.index))
}
