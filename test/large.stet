// Labels far more bands than any legend has, to catch work that grows faster than the input.
import bands { Cut }

const cut_count = 200_000

fn main() -> u8 {
  // The last cut isn't round, so every scale and precision is tried to the end before it's refused.
  var cuts: List<Cut<Int>> =
    List.filled_by(cut_count, index => :starts_at(index * 1_000_000_000_000))
  cuts.push(:starts_at(cut_count * 1_000_000_000_000 + 5))

  legend = bands.label(cuts, step: 1)
  if legend.size == cut_count + 2 and legend[1].label == "0 to 999,999,999,999" { return 0 }
  Log.line("got {legend.size} bands, and the second is {legend[1].label}")
  1
}
