// Labels far more bands than any legend has, to catch work that grows faster than the input.
import bands { Cut, Style }

const cut_count = 200_000

fn main() -> u8 {
  // The last cut isn't round, so every scale and precision is tried to the end before it's refused.
  var cuts: List<Cut<Int>> =
    List.filled_by(cut_count, index => :starts_at(index * 1_000_000_000_000))
  cuts.push(:starts_at(cut_count * 1_000_000_000_000 + 5))

  for (style, second) in [
    (Style {}, "0 to 999,999,999,999"),
    (Style { scale_each_cut: true }, "0 to under 1T"),
    (Style { suffix: " km", suffix_once: true }, "0 to 999,999,999,999 km"),
  ] {
    legend = bands.label(cuts, 1, style)
    if legend.size != cut_count + 2 or legend[1].label != second {
      Log.line("got {legend.size} bands, and the second is {legend[1].label}")
      return 1
    }
  }

  0
}
