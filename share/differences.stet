// What a correction changed, figure by figure.
import ./figures { Casting, Figures, Finding, Kg }

// A figure that wasn't there is "none".
pub data Difference { label: Text, before: Text, after: Text }

pub fn between(before: Figures, after: Figures) -> List<Difference> {
  // No figure that a score is made from is replaced without being listed.
  claim covers_weight(result, before.furnace.melted, after.furnace.melted)
  claim if before.furnace.ingots is some(first) {
    match after.furnace.ingots {
      some(second) => covers_weight(result, first, second)
      none => lists(result, "{first} kg", "none")
    }
  }

  claim every id, second in after.castings {
    if before.castings.get(id) is some(first) { covers_casting(result, first, second) }
  }

  (was, now) = (before.furnace, after.furnace)
  var found: List<Difference> = [
    Difference { label: "Pour day", before: "{was.poured_on}", after: "{now.poured_on}" },
    Difference { label: "Melted", before: kg(was.melted), after: kg(now.melted) },
    Difference { label: "Ingots", before: kg(was.ingots), after: kg(now.ingots) },
    Difference { label: "Furnace note", before: quoted(was.note), after: quoted(now.note) },
  ]

  found.retain(is_change)
  for id, casting in after.castings { found.extend(in_casting(before.castings.get(id), casting)) }

  found
}

fn is_change(difference: Difference) -> Bool { difference.before != difference.after }

fn in_casting(before: read Casting?, after: Casting) -> List<Difference> {
  claim if before is some(first) { covers_casting(result, first, after) }

  (earlier, later) = (casting_figures(before), casting_figures(after))
  every_figure = List.filled_by(later.size, i => Difference {
    label: "{after.weighing.piece}, {later[i].0}",
    before: earlier[i].1,
    after: later[i].1,
  })

  every_figure.filter(is_change)
}

fn casting_figures(casting: read Casting?) -> List<(Text, Text)> {
  finding = copy casting?.finding
  flaws = (finding?.flaws else []).map(flaw => flaw.label)
  [
    ("name", quoted(casting?.weighing.piece else "")),
    ("casting", kg(casting?.weighing.weight)),
    ("sprues", kg(casting?.weighing.sprues)),
    ("verdict", finding?.verdict.name else "none"),
    ("flaws", if flaws.is_empty() { "none" } else { flaws.join(", ") }),
    ("repairs", "{finding?.repair_minutes else 0} min"),
    ("note", quoted(finding?.note else "")),
  ]
}

fn kg(weight: Kg?) -> Text {
  if weight is some(known) { "{known} kg" } else { "none" }
}

fn quoted(text: Str) -> Text {
  if text.is_empty() { "none" } else { "“{text}”" }
}

// ## What has to be listed

// Whether a figure is listed with its old value and its new one.
spec fn lists(found: [Difference], was: Str, now: Str) -> Bool {
  any difference in found { difference.before == was and difference.after == now }
}

spec fn covers_weight(found: [Difference], was: Kg, now: Kg) -> Bool {
  was == now or lists(found, "{was} kg", "{now} kg")
}

spec fn covers_casting(found: [Difference], was: Casting, now: Casting) -> Bool {
  covers_weight(found, was.weighing.weight, now.weighing.weight)
    and covers_weight(found, was.weighing.sprues, now.weighing.sprues)
    and if was.finding is some(first) and now.finding is some(second) {
      covers_finding(found, first, second)
    }
}

spec fn covers_finding(found: [Difference], was: Finding, now: Finding) -> Bool {
  (was.verdict == now.verdict or lists(found, was.verdict.name, now.verdict.name))
    and (was.repair_minutes == now.repair_minutes
      or lists(found, "{was.repair_minutes} min", "{now.repair_minutes} min"))
}
