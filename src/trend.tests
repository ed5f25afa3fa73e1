// A term's sessions in a usual week and in the latest, on a site with steady traffic.
fn moved(usual: Count, latest: Count, traffic: Count = 100_000) -> Comparison {
  Comparison {
    week: Share { term: latest, all: traffic },
    before: Share { term: usual * 4, all: traffic * 4 },
  }
}

test "a share has to grow by half, or shrink by a third" {
  expect classify(moved(300, 450), []) == :rising
  expect classify(moved(300, each(449, 300, 201)), []) is none
  expect classify(moved(300, 200), []) == :fading
}

test "a change in a few sessions may be chance" {
  expect classify(moved(3, 6), []) is none
  expect classify(moved(10, 5), []) is none
  expect classify(moved(0, 5), []) == :rising
}

test "a busier site isn't a trend" {
  busier = Comparison { ..moved(100, 0), week: Share { term: 300, all: 300_000 } }
  expect classify(busier, []) is none and busier.expected() == 300
}

test "a rise is seasonal if last year's was at least half as large" {
  expect classify(moved(100, 500), [moved(100, 100), moved(100, each(300, 500, 5000))]) == :seasonal
  expect classify(moved(100, 500), [moved(100, 299)]) == :rising
}

test "last year's rise is measured against last year's traffic" {
  expect classify(moved(100, 500), [moved(10, 50, traffic: 10_000)]) == :seasonal
  expect classify(moved(100, 500), [moved(10, 50)]) == :rising
}

test "a rise that just missed the list last year still matches" {
  expect classify(moved(300, 445), []) is none
  expect classify(moved(300, 455), [moved(300, 445)]) == :seasonal
}

test "being popular last year isn't a rise" {
  expect classify(moved(20, 150), [moved(1000, each(1000, 1100))]) == :rising
}

test "the largest counts don't overflow" {
  most = 1_000_000_000
  jump = Comparison { week: Share { term: most, all: most }, before: Share { term: 0, all: most } }
  expect classify(jump, [jump]) == :seasonal
}
