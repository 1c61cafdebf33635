// What a correction changed, figure by figure.
import ./figures { Casting, Figures, Kg }

// A figure that wasn't there is "none".
pub data Difference { label: Text, before: Text, after: Text }

pub fn between(before: Figures, after: Figures) -> List<Difference> {
  (was, now) = (before.furnace, after.furnace)
  var found: List<Difference> = [
    Difference { label: "Pour day", before: "{was.poured_on}", after: "{now.poured_on}" },
    Difference { label: "Melted", before: kg(was.melted), after: kg(now.melted) },
    Difference { label: "Ingots", before: kg(was.ingots), after: kg(now.ingots) },
    Difference { label: "Furnace note", before: quoted(was.note), after: quoted(now.note) },
  ]

  for id, casting in after.castings {
    earlier = casting_figures(before.castings.get(id))
    for i, (label, figure) in casting_figures(casting) {
      found.push(Difference {
        label: "{casting.weighing.piece}, {label}",
        before: earlier[i].1,
        after: figure,
      })
    }
  }

  found.filter(difference => difference.before != difference.after)
}

fn casting_figures(casting: read Casting?) -> List<(Text, Text)> {
  finding = copy casting?.finding
  flaws = (finding?.flaws else []).map(flaw => flaw.label)
  [
    ("name", quoted(casting?.weighing.piece else "")),
    ("casting", kg(casting?.weighing.weight)),
    ("sprues", kg(casting?.weighing.sprues)),
    ("verdict", finding?.verdict.name else "none"),
    ("flaws", if flaws.is_empty() { "none" } else { flaws.join(", ") }),
    ("repairs", "{finding?.repair_minutes else 0} min"),
    ("note", quoted(finding?.note else "")),
  ]
}

fn kg(weight: Kg?) -> Text {
  if weight is some(known) { "{known} kg" } else { "none" }
}

fn quoted(text: Str) -> Text {
  if text.is_empty() { "none" } else { "“{text}”" }
}
