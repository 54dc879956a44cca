import ./cost { Cost }
import ./fixtures { drawn_desk, small_desk }

fn adding(milliseconds: Int) -> Alternative {
  option = for_break(small_desk(), BreakRef { agent: 1, item: 0 })[0]
  Alternative { ..option, cost: Cost { waiting: milliseconds } }
}

fn label_for(milliseconds: Int) -> Text { cell_label(adding(milliseconds)) }

// A figure is rounded up at every scale.
test label_for {
  0          => "0.0"
  1          => "0.1"
  594_000    => "9.9"
  594_001    => "10"
  600_001    => "11"
  59_940_000 => "999"
  59_940_001 => "1k"
  60_000_001 => "2k"
}

fn shades_for(minutes: [Int]) -> List<Int> {
  options = minutes.map(it => adding(it * 60_000))
  options.filter_map(option => shade(option, options))
}

test shades_for {
  [7]                        => [0]
  [100, 110]                 => [0, 0]
  [1, 10, 100, 1000, 10_000] => [0, 1, 2, 3, 4]
}

test "a start that adds more waiting is never lighter" (seed: u32) {
  desk = drawn_desk(seed, has_fractions: each(false, true))
  for agent in 0..desk.agents.size {
    options = for_break(desk, BreakRef { agent, item: 0 })
    shades = options.sorted_by(it => it.cost.waiting).filter_map(it => shade(it, options))
    expect shades == shades.sorted() and (shades.first() else 0) == 0
  }
}
