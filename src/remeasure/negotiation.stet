// The quantities on which to negotiate a rate for a kind of feature.

pub module

import ./amounts { Quantity, TooLarge }
import ./capacity { all_features_fit, extent, features_fit }
import ./items { FeatureUnit, liters, m3_of_all, thousandths }
import ./lines { Line }
import ./names { Name, are_distinct }
import ./records { Feature }

// What a rate for this kind would take, in each unit that it could have.
pub data Figures { kind: Name, number: Size, m: Quantity, m2: Quantity, m3: Quantity }

pub spec fn measures(figures: Figures, features: [Feature]) -> Bool {
  figures.number == features.size
    and figures.m.units == features.sum(feature => thousandths(:m, feature))
    and figures.m2.units == features.sum(feature => thousandths(:m2, feature))
    and figures.m3.units == features.sum(liters)
}

// Each feature has the line at its position. There are figures for just the kinds that have an
// unpriced line, once each, and they measure all of the kind's features.
pub spec fn are_figures_for(kinds: [Figures], features: [Feature], lines: [Line]) -> Bool {
  lines.size == features.size
    and are_distinct(kinds.map(each => each.kind))
    and (every each in kinds {
      measures(each, features.filter(feature => feature.kind.key == each.kind.key))
        and any at, feature in features {
          lines[at].price is :unpriced(_) and feature.kind == each.kind
        }
    })
    and every at, feature in features {
      if lines[at].price is :unpriced(_) {
        any each in kinds { each.kind.key == feature.kind.key }
      }
    }
}

// Takes the features that have no item and no agreement, and the line of each. Returns figures for
// each kind that has an unpriced feature. They count its derived features too, as a rate would.
internal fn figures_to_negotiate(features: [Feature], lines: [Line]) -> List<Figures>
    fails TooLarge {
  require lines.size == features.size

  claim if features_fit(features) { succeeds }
  claim if succeeds { are_figures_for(result, features, lines) }

  by_kind = features.group_by(feature => feature.kind.key)
  var seen = Set<Text>(), figures = List<Figures>()
  for at, feature in features {
    invariant every each in figures { seen.has(each.kind.key) }
    invariant every key in seen {
      any each in figures { each.kind.key == key }
    }

    invariant every i in 0..figures.size {
      every j in 0..i { figures[j].kind.key != figures[i].kind.key }
    }

    invariant every i in 0..at {
      if lines[i].price is :unpriced(_) { seen.has(features[i].kind.key) }
    }

    invariant every each in figures {
      measures(each, features.filter(other => other.kind.key == each.kind.key)) and any i in 0..at {
        lines[i].price is :unpriced(_) and features[i].kind == each.kind
      }
    }

    prove features.filter(other => other.kind.key == feature.kind.key).sum(extent)
      <= features.sum(extent)
    if lines[at].price is :unpriced(_) and seen.add(feature.kind.key) {
      figures.push(figures_of(feature.kind, by_kind.get(feature.kind.key) else never))
    }
  }

  figures
}

fn figures_of(kind: Name, features: [Feature]) -> Figures {
  claim if succeeds { result.kind == kind and measures(result, features) }
  claim if features_fit(features) { succeeds }

  proof all_features_fit(features)

  Figures {
    kind,
    number: features.size,
    m: FeatureUnit.m.measure_all(features),
    m2: FeatureUnit.m2.measure_all(features),
    m3: m3_of_all(features),
  }
}
