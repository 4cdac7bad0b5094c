// In a picture of a sweep, # is a delay that passed.
fn middle_of(picture: Str) -> Int? { widest(picture.bytes.map(mark => mark == '#'))?.middle }

test middle_of {
  ""           => none
  "....."      => none
  "#"          => 0
  "..###..."   => 3
  "..####.."   => 3
  "#.#####.##" => 4
  ".##..##."   => 1
  "########"   => 3
  "####.##..#" => 1
  "#..##.####" => 8
  "##.###.##"  => 8
  "##.###..#"  => 4
}

fn gaps_in(picture: Str) -> List<Int> {
  passes = picture.bytes.map(mark => mark == '#')
  List.filled_by(passes.size, delay => delay).filter(delay => needs_second_try(passes, delay))
}

test gaps_in {
  "."        => []
  "#"        => []
  ".."       => []
  "#."       => [1]
  "..###..." => []
  "##..##.." => []
  ".##.###." => [3]
  "#.#.##.." => [1, 3]
  ".###..##" => [0]
  "###..##." => [7]
  ".######." => []
}

// Walks forward from every delay, and keeps the first of the longest walks.
fn plain_widest(passes: [Bool]) -> Window? {
  var best: Window? = none
  for start in 0..passes.size {
    var run = List<Int>()
    while run.size < passes.size and passes[(start + run.size) % passes.size] {
      run.push((start + run.size) % passes.size)
    }

    if run.size > (best?.width else 0) {
      best = Window { start, width: run.size, middle: run[(run.size - 1) / 2] }
    }
  }

  best
}

test "every sweep of up to 12 delays agrees with a plain search" {
  for count in 0..=12 {
    for bits in 0..1 << count {
      passes = List.filled_by(count, delay => ((bits >> delay) & 1) == 1)
      expect widest(passes) == plain_widest(passes)
    }
  }
}
