// Principal component analysis, for a handful of shapes that each have many points.
import ./geometry { Spot }

// One way in which the shapes differ. `scores` says how far along it each shape is, with a mean of
// zero and a variance of one, and `share` is how much of all their variation it accounts for.
pub data Component { scores: List<F64>, share: F64 }

const least_share = 0.002

// Each of `offsets` is a shape less the average shape. The largest component comes first.
pub fn main_components(offsets: [List<Spot>], most: Int) -> List<Component> {
  // There are far fewer shapes than points, so this works on the shapes' products with each other.
  var products = offsets.map(a => offsets.map(b => product(a, b)))
  total = offsets.sum(offset => product(offset, offset))
  var components = List<Component>()
  while components.size < most and total > 1.0 {
    direction = strongest_direction(products)
    strength = norm(multiply(products, direction))
    if strength / total < least_share { break }
    components.push(Component {
      scores: direction.map(x => x * F64(offsets.size).sqrt()),
      share: strength / total,
    })

    for i in 0..offsets.size {
      for j in 0..offsets.size { products[i][j] -= strength * direction[i] * direction[j] }
    }
  }

  components
}

// Power iteration misses a direction that's at right angles to its start, so each row has a try.
fn strongest_direction(matrix: [List<F64>]) -> List<F64> {
  tries = matrix.map(row => {
    var direction = copy row
    for _ in 0..100 {
      next = multiply(matrix, direction)
      size = max(norm(next), 1e-12)
      direction = next.map(x => x / size)
    }

    direction
  })

  tries.max_by(direction => norm(multiply(matrix, direction))) else panic("the matrix is empty")
}

fn multiply(matrix: [List<F64>], column: [F64]) -> List<F64> {
  matrix.map(row => {
    var sum = 0.0
    for i, x in row { sum += x * column[i] }
    sum
  })
}

pub fn product(a: [Spot], b: [Spot]) -> F64 {
  var sum = 0.0
  for i, point in a { sum += point.dot(b[i]) }
  sum
}

fn norm(column: [F64]) -> F64 { column.sum(x => x * x).sqrt() }
