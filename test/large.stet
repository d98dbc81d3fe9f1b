// Labels far more bands than any legend has, to catch work that grows faster than the input.
import bands { Cut, Style }

const cut_count = 200_000

fn main() -> u8 {
  // The last cut isn't round, so every scale and precision is tried to the end before it's refused.
  var cuts: List<Cut<Int>> =
    List.filled_by(cut_count, index => :starts_at(index * 1_000_000_000_000))
  cuts.push(:starts_at(cut_count * 1_000_000_000_000 + 5))

  for (scale_each_cut, second) in [(false, "0 to 999,999,999,999"), (true, "0 to under 1T")] {
    legend = bands.label(cuts, step: 1, style: Style { scale_each_cut })
    if legend.size != cut_count + 2 or legend[1].label != second {
      Log.line("got {legend.size} bands, and the second is {legend[1].label}")
      return 1
    }
  }

  0
}
