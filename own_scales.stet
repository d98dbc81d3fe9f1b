// Writes each cut on its own scale, for a style that sets `scale_each_cut`. Nothing is rounded.

import ./cuts { Cut, Gap, are_in_order, is_above, only_value, position }
import ./look { as_seen }
import ./numerals { Notation, digits_of }
import ./scales { runs_into_what_follows, zeros_in_units }
import ./style { Places, Scale, Style }
import ./wording { Seam, Wording, are_right, is_single, range_numbers, word_between }

// What a label says, and how its numbers are written. One that's alone has both notations.
pub data Draft { wording: Wording, first: Notation, second: Notation }

// How a cut is written in the labels on both its sides.
data Edge { seam: Seam, notation: Notation }

// Whether the labels are right, name only real numbers, and have scales that mislead nobody.
pub spec fn are_right_and_plain(
  drafts: [Draft],
  cuts: [Cut<Int>],
  gaps: [Gap],
  places: Places,
  style: Style,
) -> Bool {
  are_right(drafts.map(draft => draft.wording), gaps, 1) and every draft in drafts {
    names_real_numbers(draft.wording, cuts, gaps)
      and not invites_a_borrowed_scale(draft, style)
      and is_safe_in_style(draft.first, places, style)
      and is_safe_in_style(draft.second, places, style)
  }
}

// Whether each number in a label is a cut, or the last value below one or the first above it.
spec fn names_real_numbers(wording: Wording, cuts: [Cut<Int>], gaps: [Gap]) -> Bool {
  match wording {
    :any_value => true
    :only(at) | :under(at) | :or_less(at) | :over(at) | :or_more(at) => is_real(at, cuts, gaps)
    :from_to(low, high)
      | :from_to_under(low, high)
      | :over_to(low, high)
      | :over_to_under(low, high) => is_real(low, cuts, gaps) and is_real(high, cuts, gaps)
  }
}

spec fn is_real(number: Int, cuts: [Cut<Int>], gaps: [Gap]) -> Bool {
  (any cut in cuts { cut == :starts_at(number) or cut == :ends_at(number) })
    or any gap in gaps { number == gap.last or number == gap.first }
}

// Whether a range would still run from low to high, but from somewhere else, if a reader put its
// second number's scale on the first. A first number above zero can take that on top of a different
// scale, and can take just its end, as in "de 2 mil a 5 mil millones".
spec fn invites_a_borrowed_scale(draft: Draft, style: Style) -> Bool {
  opaque

  (low, high) = match draft.wording {
    :any_value | :only(_) | :under(_) | :or_less(_) | :over(_) | :or_more(_) => return false
    :from_to(start, end)
      | :from_to_under(start, end)
      | :over_to(start, end)
      | :over_to_under(start, end) => (start, end)
  }

  shown = draft.second.scale else return false
  if low == 0 or high == 0 { return false }
  (draft.first.scale is none and low * 10.power(shown.zeros) < high)
    or (low > 0 and draft.first.scale != shown and any lent in style.scales {
      as_seen(shown.suffix).ends_with(as_seen(lent.suffix)) and low * 10.power(lent.zeros) < high
    })
}

// Whether a notation has no scale, or one of the style's that doesn't run into what follows it.
spec fn is_safe_in_style(notation: Notation, places: Places, style: Style) -> Bool {
  notation.places == places
    and if notation.scale is some(scale) {
      style.scales.has(scale) and not runs_into_what_follows(scale, style)
    }
}

// Whether an edge names the values beside its cut, or else the cut itself with its real owner.
spec fn is_edge_at(edge: Edge, cut: Cut<Int>, gap: Gap) -> Bool {
  match edge.seam {
    :apart(last, first, _) => last == gap.last and first == gap.first
    :starts_at(at) => cut == :starts_at(at)
    :ends_at(at) => cut == :ends_at(at)
  }
}

// Whether the edge at `index` is right, and lends no scale to a range below it.
spec fn is_settled(index: Int, edges: [Edge], cuts: [Cut<Int>], gaps: [Gap], style: Style) -> Bool {
  0 <= index < edges.size <= cuts.size == gaps.size
    and is_edge_at(edges[index], cuts[index], gaps[index])
    and (index == 0
      or is_single(gaps, index)
      or not invites_a_borrowed_scale(draft_range(edges[index - 1], edges[index]), style))
}

spec fn draft_range(lower: Edge, upper: Edge) -> Draft {
  Draft {
    wording: word_between(lower.seam, upper.seam),
    first: lower.notation,
    second: upper.notation,
  }
}

pub fn draft_labels(cuts: [Cut<Int>], gaps: [Gap], places: Places, style: Style) -> List<Draft> {
  require gaps.size == cuts.size
  proved require are_in_order(gaps)
  proved require every i, gap in gaps {
    not is_above(gap.last, cuts[i]) and is_above(gap.first, cuts[i])
  }

  claim are_right_and_plain(result, cuts, gaps, places, style)

  scales = style.scales.filter(scale => not runs_into_what_follows(scale, style))
  prove every scale in scales {
    style.scales.has(scale) and not runs_into_what_follows(scale, style)
  }

  edges = settle_cuts(cuts, gaps, scales, places, style)
  List.filled_by(gaps.size + 1, band => draft_label(band, gaps, edges, scales, places, style))
}

// The cuts go from lowest to highest, since one that loses its scale may then borrow the next's.
fn settle_cuts(
  cuts: [Cut<Int>],
  gaps: [Gap],
  scales: [Scale],
  places: Places,
  style: Style,
) -> List<Edge> {
  require gaps.size == cuts.size
  claim result.size == cuts.size
  claim every index in 0..result.size { is_settled(index, result, cuts, gaps, style) }
  claim every edge in result { takes_its_scale_from(edge.notation, scales, places) }

  var edges = List<Edge>()
  for index, cut in cuts {
    gap = gaps[index]
    edge = write_cut(cut, gap, own_notation(position(cut), scales, places, style), style)
    ends_a_range = index > 0 and only_value(gaps, index) is none
    if ends_a_range and borrows_a_scale(edges[index - 1], edge, style) {
      edges.push(write_cut(cut, gap, in_full(places), style))
    } else {
      edges.push(edge)
    }
  }

  edges
}

// Whether a notation has no scale, or one of `scales`.
spec fn takes_its_scale_from(notation: Notation, scales: [Scale], places: Places) -> Bool {
  notation.places == places and if notation.scale is some(scale) { scales.has(scale) }
}

fn draft_label(
  band: Int,
  gaps: [Gap],
  edges: [Edge],
  scales: [Scale],
  places: Places,
  style: Style,
) -> Draft {
  require edges.size == gaps.size, 0 <= band <= gaps.size

  if only_value(gaps, band) is some(value) {
    notation = own_notation(value, scales, places, style)
    return Draft { wording: :only(value), first: notation, second: notation }
  }

  // An open end has just one edge, which gives it both notations.
  Draft {
    wording: word_between(edges.get(band - 1)?.seam, edges.get(band)?.seam),
    first: edges.get(max(band - 1, 0))?.notation else in_full(places),
    second: edges.get(min(band, edges.size - 1))?.notation else in_full(places),
  }
}

fn in_full(places: Places) -> Notation { Notation { places, scale: none } }

// A number takes the largest scale that it reaches, if that makes it much shorter, as with "1.5k"
// and not "1.25k". No smaller scale is tried, since nobody writes "1,234k".
fn own_notation(units: Int, scales: [Scale], places: Places, style: Style) -> Notation {
  claim takes_its_scale_from(result, scales, places)

  reached = scales.filter(scale => reaches(units, scale, places))
  scale = reached.max_by(scale => scale.zeros) else return in_full(places)
  scaled = Notation { places, scale }
  short = digits_of(units, scaled, style)
  whole = digits_of(units, in_full(places), style).whole
  is_kept = short.fraction.size <= 2 and short.whole.size + short.fraction.size + 2 <= whole.size
  if is_kept { scaled } else { in_full(places) }
}

fn reaches(units: Int, scale: Scale, places: Places) -> Bool {
  zeros_in_units(scale, places) is some(zeros) and i128(units).abs() >= 10.pow(zeros)
}

// The labels name the values beside a cut, unless one of those shows more places than the cut does.
fn write_cut(cut: Cut<Int>, gap: Gap, take notation: Notation, style: Style) -> Edge {
  claim is_edge_at(result, cut, gap) and result.notation == notation

  most = places_shown(position(cut), notation, style)
  if places_shown(gap.last, notation, style) <= most
      and places_shown(gap.first, notation, style) <= most {
    return Edge { seam: :apart(gap.last, gap.first, gap.owner), notation }
  }

  match cut {
    :starts_at(at) => Edge { seam: :starts_at(at), notation }
    :ends_at(at) => Edge { seam: :ends_at(at), notation }
  }
}

// Whether a reader might carry the scale at the top of a range back to its first number, and so
// take "100 to under 500k" to start at 100k. Where scales combine, they might carry just its end,
// and take "de 2 mil a 5 mil millones" to start at 2 mil millones.
fn borrows_a_scale(lower: Edge, upper: Edge, style: Style) -> Bool {
  claim result == invites_a_borrowed_scale(draft_range(lower, upper), style)

  (low, high) = range_numbers(lower.seam, upper.seam)
  scale = upper.notation.scale else return false
  if low == 0 or high == 0 or lower.notation.scale == scale { return false }
  if lower.notation.scale is none and stays_lower(low, scale, high) { return true }
  low > 0
    and style.scales.any(
      lent => stays_lower(low, lent, high) and as_seen(scale.suffix).ends_with(as_seen(lent.suffix))
    )
}

fn stays_lower(low: Int, scale: Scale, high: Int) -> Bool { i128(low) * 10.pow(scale.zeros) < high }

fn places_shown(units: Int, notation: Notation, style: Style) -> Size {
  digits_of(units, notation, style).fraction.size
}
