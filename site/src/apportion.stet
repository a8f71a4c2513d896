// Shares a hundred squares among some values, by the method of largest remainders.
import ./amounts { Amount }

// A larger value never has fewer squares than a smaller one.
spec fn are_in_order(counts: [Int], values: [Amount]) -> Bool {
  every i, larger in values {
    every j, smaller in values {
      if larger > smaller { counts[i] >= counts[j] }
    }
  }
}

// Returns how many squares each value gets. They're handed out one at a time, each to the value
// that's furthest short of its exact share.
pub fn apportion(values: [Amount]) -> List<Int> {
  proved require any value in values { value > 0 }
  claim result.size == values.size and result.sum() == 100
  claim every count in result { count >= 0 }
  claim are_in_order(result, values)

  // Each value is less than one square away from its exact share.
  claim every i, value in values {
    -values.sum() < 100 * value - result[i] * values.sum() < values.sum()
  }

  // The spare squares go to the largest remainders, so no value is owed a square more than another.
  claim every i, taker in values {
    every j, giver in values {
      100 * taker - result[i] * values.sum() <= 100 * giver - (result[j] - 1) * values.sum()
    }
  }

  total = values.sum(value => Int(value))
  var counts = List.filled(values.size, 0)

  // What each value is still owed is kept as a whole number, in which `total` is one square.
  var owed = values.map(value => i128(value) * 100)
  for given in 0..100 {
    invariant counts.size == values.size and owed.size == values.size
    invariant counts.sum() == given and owed.sum() == (100 - given) * total
    invariant every i, value in values {
      counts[i] >= 0 and owed[i] == 100 * value - counts[i] * total and owed[i] > -total
    }

    invariant every i in 0..values.size {
      every j in 0..values.size { counts[j] == 0 or owed[i] <= owed[j] + total }
    }

    next = most_owed(owed, values)
    counts[next] += 1
    owed[next] -= total
  }

  counts
}

// A tie goes to the smaller value, which may keep it from vanishing, and then to the earlier one.
fn most_owed(owed: [i128], values: [Amount]) -> Size {
  proved require owed.size == values.size and owed.size > 0
  claim result < owed.size and every other in owed { other <= owed[result] }

  var most: Size = 0
  for i in 1..owed.size {
    if owed[i] > owed[most] or (owed[i] == owed[most] and values[i] < values[most]) { most = i }
  }

  most
}

// Takes the squares as they were shared, and gives one to each value that would vanish. They're
// taken one at a time from the value that has the most.
pub fn give_one_each(values: [Amount], shared: [Int]) -> List<Int> {
  // A chart has thirteen at most, so there are always enough squares to go round.
  require values.size <= 100
  proved require shared.size == values.size and shared.sum() == 100
  proved require every i, value in values { shared[i] >= 0 and (value > 0 or shared[i] == 0) }
  proved require are_in_order(shared, values)

  claim result.size == values.size and result.sum() == 100
  claim are_in_order(result, values)
  claim every i, value in values {
    if value == 0 { result[i] == 0 } else { 1 <= result[i] <= max(shared[i], 1) }
  }

  // A value only gives while no other has more.
  claim every i, count in result {
    count >= shared[i] or every other in result { other <= count + 1 }
  }

  var counts = List.filled_by(values.size, i => if values[i] > 0 { max(shared[i], 1) } else { 0 })
  while counts.sum() > 100 {
    invariant counts.size == values.size and counts.sum() >= 100 and are_in_order(counts, values)

    counts[next_giver(counts, values)] -= 1
  }

  counts
}

// A tie goes to the smaller value, so that a larger one never has fewer, and then to the later one.
fn next_giver(counts: [Int], values: [Amount]) -> Size {
  proved require counts.size == values.size and counts.size > 0
  claim result < counts.size and every i, count in counts {
    count < counts[result] or (count == counts[result] and values[i] >= values[result])
  }

  var giver: Size = 0
  for i in 1..counts.size {
    if counts[i] > counts[giver] or (counts[i] == counts[giver] and values[i] <= values[giver]) {
      giver = i
    }
  }

  giver
}
